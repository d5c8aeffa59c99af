.stock { display: grid; gap: 6px; }

.bar {
  display: flex;
  height: 10px;
  overflow: hidden;
  border-radius: 5px;
  background: var(--secondary);
}

.bar i { transition: flex-grow 0.3s; }
.held { background: light-dark(#6b4f35, #a9825c); }
.spare { background: light-dark(#d9c29b, #e6d5b5); }
.ordered { background: var(--frost); }

.shares {
  display: flex;
  flex-wrap: wrap;
  gap: 0 0.8rem;
  margin: 0;
  padding: 0;
  list-style: none;
  color: var(--muted-foreground);
  font-size: 0.78rem;
}

.shares li { display: flex; align-items: center; gap: 0.3rem; margin: 0; }
.shares i { width: 8px; height: 8px; border-radius: 2px; }

.ledger { --row-background: var(--card); --background: var(--card); font-size: 0.8rem; }

.ledger :global(td), .ledger :global(th) {
  height: auto;
  padding: 5px 6px;
  font-size: 0.8rem;
  min-width: 0;
}
