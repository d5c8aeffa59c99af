.briefing { margin: 0; }
b { font-weight: 600; }
button { font-size: inherit; }
