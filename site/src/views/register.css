.variety {
  --art-size: 22px;
  display: flex;
  align-items: center;
  gap: 8px;
  font-weight: 500;
  cursor: pointer;
}

.variety:hover { text-decoration: underline; }
.register :global(td) { height: auto; padding-block: 5px; }
