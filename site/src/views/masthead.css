.masthead {
  position: sticky;
  top: 0;
  z-index: 5;
  display: flex;
  align-items: center;
  gap: 0 1.5rem;
  min-height: var(--masthead-height);
  background: var(--background);
}

h1 {
  display: flex;
  align-items: center;
  gap: 0.5rem;
  margin: 0;
  font-size: 1.3rem;
  font-weight: 400;
  white-space: nowrap;
}

h1 :global(svg) { color: var(--primary-text); }

.tools { display: flex; margin-left: -0.75rem; }

.calendar { display: flex; align-items: center; gap: 0.7rem; margin-left: auto; }
.year { font: 1.9rem/1 var(--font-heading); font-variant-numeric: lining-nums tabular-nums; }
.calendar div { display: grid; gap: 3px; width: 7rem; }
.calendar small { color: var(--muted-foreground); font-size: 0.75rem; white-space: nowrap; }
progress { width: 100%; height: 4px; }

.controls { display: flex; gap: 0.4rem; }
.run { min-width: 7.4rem; }

/* On a phone the title scrolls away, and only the row with the year stays in view. */
@media (max-width: 860px) {
  .masthead { top: -48px; display: grid; grid-template: 48px 56px / 1fr auto; gap: 0; }
  h1 { grid-area: 1 / 1 / 2 / 3; font-size: 1.1rem; }
  .tools { grid-area: 1 / 2; justify-self: end; margin: 0; }
  .calendar { grid-area: 2 / 1; margin: 0; }
  .controls { grid-area: 2 / 2; }
}

@media (max-width: 520px) {
  .calendar { flex-direction: column; align-items: start; gap: 3px; }
  .calendar div { width: 3.6rem; }
  .calendar small, .primary :global(svg) { display: none; }
  .run { min-width: 0; }
}
