.handover { display: grid; grid-template-columns: minmax(0, 1fr); gap: 16px; }
h2 { margin: 0; font-size: 2rem; line-height: 1.15; }
h2 b { color: var(--primary-text); font-weight: 400; }
header p { margin: 4px 0 0; color: var(--muted-foreground); }

.scores { display: grid; grid-template-columns: minmax(0, 1fr); gap: 5px; margin: 0; }
.scores div { display: grid; grid-template-columns: 8.5rem 1fr; align-items: center; }
dt { color: inherit; font-weight: 400; }
dd { display: flex; align-items: center; gap: 8px; margin: 0; font-variant-numeric: tabular-nums; }
dd i { height: 16px; border-radius: 4px; background: var(--input); opacity: 0.55; }
.yours dt, .yours dd { font-weight: 600; }
.yours i { background: var(--primary); opacity: 1; }

.with-grower { --item-width: 280px; }

.gone { --item-width: 198px; }
.gone :global(.crop-art) { filter: grayscale(1); opacity: 0.7; }
