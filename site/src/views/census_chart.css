.census { margin: 0; }
.years { display: flex; gap: 1px; height: 84px; overflow: hidden; border-radius: 6px; }
.year { display: flex; flex: 1; flex-direction: column-reverse; }
.year:hover { opacity: 0.75; }
.to-come { background: var(--secondary); }
i { background: var(--status); }

figcaption {
  display: flex;
  justify-content: space-between;
  margin: 2px 0 0;
  color: var(--muted-foreground);
  font-size: 0.72rem;
}
