.letters {
  display: grid;
  grid-template-columns: repeat(auto-fill, minmax(200px, 1fr));
  gap: 6px;
  margin: 0;
  padding: 0;
  list-style: none;
}

.letter {
  display: grid;
  grid-template-columns: minmax(0, 1fr);
  grid-template-rows: auto 1fr auto;
  gap: 2px;
  margin: 0;
  padding: 6px;
  border: 1px solid var(--border);
  border-radius: 10px;
  background: var(--card);
}

.letter > div { display: flex; }
.shipping { border-color: var(--frost); }
.wish { margin: 0 4px 4px; font-size: 0.82rem; line-height: 1.35; }
b { color: var(--foreground); font-weight: 600; }
.grower { color: var(--primary-text); text-decoration: underline dotted; cursor: help; }

footer {
  display: flex;
  align-items: center;
  justify-content: space-between;
  gap: 4px;
  margin-left: 4px;
}

small { font-size: 0.76rem; }
small:not(.danger) { color: var(--muted-foreground); }

button[aria-pressed="true"] {
  border-color: transparent;
  color: var(--background);
  background: light-dark(#2a6b99, #7dbde8);
}
