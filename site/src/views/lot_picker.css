.picker { width: min(30rem, 100vw - 24px); margin-top: 10vh; }
header { display: flex; align-items: center; justify-content: space-between; margin-bottom: 8px; }
h2 { margin: 0; font-size: 1.35rem; }
.picker :global(input) { width: 100%; }

.picker :global([role="listbox"]) {
  max-height: min(26rem, 55dvh);
  margin-top: 8px;
  overflow-y: auto;
}

.picker :global([role="option"]) { display: flex; align-items: center; gap: 8px; }
