.decline { margin: 0; }
svg { display: block; width: 100%; overflow: visible; }
text { fill: var(--muted-foreground); font-size: 10.5px; text-anchor: middle; }
.percent { text-anchor: end; }
.rule { stroke: var(--border); }
.beyond { fill: var(--destructive); opacity: 0.08; }
.brink { stroke: var(--destructive); stroke-dasharray: 3 3; }
.brink-label { fill: var(--destructive); font-style: italic; text-anchor: start; }
.band { fill: var(--status); opacity: 0.22; }
.likely { fill: none; stroke: var(--status); stroke-width: 2.2; stroke-linejoin: round; }

.truth {
  fill: none;
  stroke: var(--foreground);
  stroke-width: 1.6;
  stroke-dasharray: 1 3;
  stroke-linecap: round;
}

.today { stroke: var(--foreground); opacity: 0.45; }
.today-label { fill: var(--foreground); }
circle { fill: var(--foreground); stroke: var(--card); stroke-width: 1.4; }
.stayed-home { fill: var(--card); stroke: var(--foreground); }

figcaption {
  display: flex;
  flex-wrap: wrap;
  justify-content: center;
  gap: 0 0.9rem;
  margin: 0;
  color: var(--muted-foreground);
  font-size: 0.75rem;
}

figcaption span { display: inline-flex; align-items: center; gap: 0.3rem; }
.key-seen { width: 7px; height: 7px; border-radius: 50%; background: var(--foreground); }
.key-stayed { border: 1px solid var(--foreground); background: none; }
.key-likely { width: 14px; height: 2px; background: var(--status); }
.key-band { width: 14px; height: 9px; background: var(--status); opacity: 0.3; }
.key-truth { width: 14px; border-top: 2px dotted var(--foreground); }
