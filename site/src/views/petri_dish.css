.petri { display: block; width: 92px; }

.glass {
  fill: light-dark(#f4f8f8, #222c2c);
  stroke: light-dark(#bfd0d4, #465759);
  stroke-width: 3;
}

ellipse { fill: #c79a52; }
.dead { fill: light-dark(#6b5d52, #7d7268); }

.sprout {
  fill: none;
  stroke: light-dark(#4fa845, #7fd66f);
  stroke-width: 2;
  stroke-linecap: round;
  stroke-dasharray: 1;
  animation: sprout 0.6s ease-out;
}

@keyframes sprout {
  from { stroke-dashoffset: 1; }
}

@media (prefers-reduced-motion: reduce) {
  .sprout { animation: none; }
}
