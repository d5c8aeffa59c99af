.masthead {
  position: sticky;
  top: 0;
  z-index: 5;
  display: flex;
  align-items: center;
  gap: 0.5rem 2rem;
  min-height: var(--masthead-height);
  background: var(--background);
}

h1 { display: flex; align-items: center; gap: 0.5rem; margin: 0; font-size: 1.3rem; font-weight: 400; white-space: nowrap; }
h1 :global(svg) { color: var(--primary-text); }

.calendar { display: flex; align-items: center; gap: 0.7rem; margin-left: auto; }
.year { font: 1.9rem/1 var(--font-heading); font-variant-numeric: lining-nums tabular-nums; }
.calendar div { display: grid; gap: 3px; width: 7rem; }
.calendar small { color: var(--muted-foreground); font-size: 0.75rem; white-space: nowrap; }
progress { width: 100%; height: 4px; }

.controls { display: flex; gap: 0.4rem; }
.run { min-width: 7.4rem; }
