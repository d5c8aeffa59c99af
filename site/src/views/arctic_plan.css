.recalls { margin-top: 6px; }
