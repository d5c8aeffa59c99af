<svg xmlns="http://www.w3.org/2000/svg" viewBox="-8 -8 16 16">
  <rect x="-8" y="-8" width="16" height="16" rx="3.5" fill="#12252f"/>
  <path d="M0 -5.6 C4.6 -2 5.2 5 0 5 C-5.2 5 -4.6 -2 0 -5.6 Z" fill="#f0c05a" transform="rotate(25)"/>
</svg>
