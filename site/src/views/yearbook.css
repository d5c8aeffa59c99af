.yearbook { display: grid; grid-template-columns: minmax(0, 1fr); gap: 14px; }
h2 { margin: 0; font-size: 1.6rem; }

.tray { --item-width: 260px; }
.results { --item-width: 130px; }
.results > li { align-items: stretch; }

.result {
  display: grid;
  flex: 1;
  align-content: start;
  justify-items: center;
  gap: 0;
  padding: 8px 2px;
  border-radius: 8px;
  line-height: 1.3;
  text-align: center;
  white-space: normal;
  cursor: pointer;
}

.result:hover { background: var(--secondary); }
b { margin-top: 4px; font-size: 0.82rem; font-weight: 500; }
small { font-size: 0.74rem; }
small:not(.danger, .success) { color: var(--muted-foreground); }
