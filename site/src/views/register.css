.variety {
  --art-size: 22px;
  display: flex;
  align-items: center;
  gap: 8px;
  font-weight: 500;
  cursor: pointer;
}

.variety:hover { text-decoration: underline; }
.register :global(td) { height: auto; padding-block: 5px; }

/* Nine columns have to fit beside the lot's panel. A phone's cards need their own padding. */
@media (min-width: 1100px) {
  .register :global(td), .register :global(th) { padding-inline: 6px; }
  .register :global(td.plan) { min-width: 5.5rem; white-space: normal; }
}

@media (1100px <= width < 1250px) {
  .register :global(td), .register :global(th) { padding-inline: 4px; font-size: 0.8rem; }
  .register :global(th button) { height: auto; text-align: inherit; white-space: normal; }
  .register :global(th) { padding-block: 4px; line-height: 1.2; }
}
