.orders {
  display: grid;
  gap: 8px;
  padding: 10px 12px;
  border-radius: 10px;
  background: var(--background);
}

.order {
  display: grid;
  grid-template-columns: minmax(0, 1fr) 190px;
  align-items: center;
  gap: 8px;
}

.order > span { display: grid; font-weight: 500; line-height: 1.25; }

small, .pollination {
  margin: 0;
  color: var(--muted-foreground);
  font-size: 0.76rem;
  font-weight: 400;
}

.segmented { display: flex; width: 100%; }
.segmented button { flex: 1; padding-inline: 0; }

.small-field {
  display: grid;
  grid-auto-columns: 1fr;
  grid-auto-flow: column;
  grid-template-rows: 30px 30px;
  gap: 3px;
}

.small-plot {
  --art-size: 22px;
  display: grid;
  place-items: center;
  border-radius: 5px;
  color: #e8dac4;
  background: #46321f;
  font-size: 0.7rem;
  cursor: pointer;
}

.small-plot:hover { background: #634729; }

.small-plot[aria-pressed="true"] {
  background: var(--primary);
  box-shadow: inset 0 0 0 2px #f0d9a8;
}

.ruled-out, .ruled-out:hover {
  background: repeating-linear-gradient(135deg, #8c3a26 0 3px, #46321f 3px 7px);
  cursor: not-allowed;
}

.small-plot:disabled {
  color: transparent;
  background: var(--accent);
  opacity: 0.6;
  cursor: default;
}
