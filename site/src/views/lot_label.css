.lot-label {
  display: flex;
  flex: 1;
  align-items: center;
  gap: 8px;
  min-width: 0;
  text-align: start;
}

.lot-label > span { display: grid; min-width: 0; line-height: 1.3; }
b { overflow: hidden; font-weight: 500; text-overflow: ellipsis; white-space: nowrap; }
small { color: var(--muted-foreground); font-size: 0.76rem; }

.lot-button {
  display: flex;
  flex: 1;
  min-width: 0;
  padding: 3px 4px;
  border-radius: 6px;
  cursor: pointer;
}

.lot-button:hover { background: var(--secondary); }

.time-left { color: var(--status-ink); white-space: nowrap; }
