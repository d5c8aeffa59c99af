.briefing { margin: 0; font-size: 0.92rem; }
b { font-weight: 600; }
button { font-size: inherit; }
