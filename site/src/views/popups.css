h2 { margin: 0; font-size: 1.5rem; }
.guide { width: min(38rem, 100vw - 24px); }
.guide header { display: flex; align-items: center; justify-content: space-between; }
.guide > p { margin: 6px 0 14px; }
ul { display: grid; gap: 10px; margin: 0 0 14px; padding: 0; list-style: none; }
li { --art-size: 36px; display: flex; gap: 12px; margin: 0; }
li p { margin: 0; }
b { font-weight: 600; }
