.workbench { margin-top: -6px; }
.panel { padding: 12px 0 0; }
