.dishes {
  display: grid;
  grid-template-columns: repeat(auto-fill, minmax(240px, 1fr));
  gap: 0 12px;
  margin: 0;
  padding: 6px 8px;
  border: 1px solid var(--border);
  border-radius: 10px;
  outline: none;
  background: var(--card);
  list-style: none;
}

li { display: flex; align-items: center; min-height: 42px; margin: 0; }
.dish > .icon { color: var(--muted-foreground); }
