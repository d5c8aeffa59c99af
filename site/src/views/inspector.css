.docked {
  position: sticky;
  top: var(--masthead-height);
  max-height: calc(100dvh - var(--masthead-height) - 16px);
  overflow-y: auto;
  padding: 16px;
  border: 1px solid var(--border);
  border-radius: 14px;
  background: var(--card);
}

dialog.inspector {
  width: min(420px, 100vw);
  max-width: none;
  padding: 16px;
  background: var(--card);
}

.close { position: absolute; top: 10px; right: 10px; }

.lot-sheet { display: grid; grid-template-columns: minmax(0, 1fr); gap: 14px; }

header { --art-size: 48px; display: flex; align-items: center; gap: 12px; padding-right: 24px; }
h2 { margin: 0; font-size: 1.5rem; font-weight: 400; line-height: 1.15; }
header p { margin: 2px 0 0; color: var(--muted-foreground); font-size: 0.82rem; }

.outlook { display: grid; grid-template-columns: 1fr 1fr; gap: 12px; margin: 0; }

.outlook dt, .outlook dd {
  margin: 0;
  color: var(--muted-foreground);
  font-size: 0.78rem;
  font-weight: 400;
}

.outlook .figure {
  color: var(--foreground);
  font: 1.4rem/1.25 var(--font-heading);
  font-variant-numeric: lining-nums;
}

.outlook .toned { color: var(--status-ink); }

.audit, .grower { margin: 0; font-size: 0.85rem; }
.grower { color: var(--primary-text); }

.in-arctic {
  display: grid;
  gap: 6px;
  padding: 10px 12px;
  border: 1px solid var(--frost);
  border-radius: 10px;
}

.in-arctic small { color: var(--muted-foreground); font: 0.82rem var(--font-sans); }
.in-arctic .figure { font-size: 1.15rem; }
