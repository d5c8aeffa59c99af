.horizon {
  overflow: hidden;
  scroll-margin-top: 8rem;
  border-radius: 14px;
  color: #e9f1f2;
  background: radial-gradient(60% 130% at 100% 100%, #3a1c26 0, transparent 60%), linear-gradient(#0e1c27, #16303a);
}

header {
  display: flex;
  flex-wrap: wrap;
  align-items: start;
  justify-content: space-between;
  gap: 0.25rem 1rem;
  padding: 0.9rem 1.1rem 0;
}

.tally { display: flex; gap: 0 1.5rem; margin: 0; }
.tally div { display: flex; flex-direction: row-reverse; align-items: baseline; gap: 0.4rem; }

.tally dd {
  margin: 0;
  color: var(--status);
  font: 1.7rem/1.1 var(--font-heading);
  font-variant-numeric: lining-nums;
}

.tally dt { color: #b5c6cc; font-size: 0.85rem; font-weight: 400; }

.key {
  display: flex;
  gap: 0.9rem;
  margin: 0.4rem 0 0;
  padding: 0;
  list-style: none;
  color: #a3b7be;
  font-size: 0.78rem;
}

.key li { display: flex; align-items: center; gap: 0.35rem; margin: 0; }
.key i { width: 9px; height: 9px; border: 1.3px solid #8fb0ad; border-radius: 50% 0 50% 50%; }
.key .seen { background: #8fb0ad; }
.key .sown { border-color: #fff; background: #fff; }

/* On a phone the picture scrolls sideways, and starts at the edge, where the trouble is. */
.scroller { overflow-x: auto; direction: rtl; }
svg { display: block; width: 100%; min-width: 670px; max-width: none; direction: ltr; }

.land { fill: #0a141b; }
.stretch { fill: var(--status); opacity: 0.8; }
.brink { stroke: #ff8f73; stroke-dasharray: 2 4; opacity: 0.7; }
.brink-label { fill: #ffab94; font: italic 13px var(--font-heading); }
.tick, .caption { fill: #a3b7be; font-size: 11.5px; text-anchor: middle; }
.caption { text-anchor: end; }

.seed, .halo { transition: transform 0.7s ease-in-out; }
.halo { fill: none; stroke: #fff; stroke-width: 1.4; pointer-events: none; }
.seed { cursor: pointer; }
.seed:hover path { stroke: #fff; }
.seed rect { fill: transparent; }

.seed path {
  fill: var(--status);
  fill-opacity: 0.12;
  stroke: var(--status);
  stroke-width: 1.1;
  transition: fill 0.7s, stroke 0.7s;
}

.seed.seen path { fill-opacity: 1; }
.seed.sown path { fill: #fff; fill-opacity: 1; }

@media (prefers-reduced-motion: reduce) {
  .seed, .halo, .seed path { transition: none; }
}

@media (max-width: 560px) {
  .tally { width: 100%; justify-content: space-between; gap: 0; }
  .tally div { flex-direction: column-reverse; gap: 0; }
}
