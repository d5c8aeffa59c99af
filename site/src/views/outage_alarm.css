.alarm {
  display: grid;
  gap: 8px;
  padding: 12px;
  border: 1px solid color-mix(in srgb, var(--destructive) 45%, transparent);
  border-radius: 12px;
  background: var(--destructive-soft);
}

header { display: flex; flex-wrap: wrap; align-items: center; gap: 4px 10px; }
header > :global(svg) { width: 30px; height: 30px; color: var(--destructive); }
header div { flex: 1 1 14rem; }
h3 { color: var(--destructive); font-size: 1.3rem; }
p, .count { margin: 0; font-size: 0.85rem; }
.cabinet { --item-width: 190px; }
