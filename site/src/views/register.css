.variety {
  --art-size: 22px;
  display: flex;
  align-items: center;
  gap: 8px;
  font-weight: 500;
  cursor: pointer;
}

.variety:hover { text-decoration: underline; }
.register :global(td) { height: auto; padding-block: 5px; }

/* Nine columns have to fit beside the lot's panel. A phone's cards need their own padding. */
@media (min-width: 1100px) {
  .register :global(td), .register :global(th) { padding-inline: 6px; }
}
