@import "stet/look";

@palette { color: #2f6f52; gray: warm }

:root {
  --font-size: 14px;
  --font-heading: "Iowan Old Style", "Palatino Linotype", Palatino, Georgia, "Liberation Serif", serif;
  --background: light-dark(#f8f5ee, #171512);
  --card: light-dark(#fffefb, #211e1a);
  --frost: light-dark(#3f86b8, #7dbde8);
  --masthead-height: 64px;
}

/* A status has a color for marks, and one that's dark enough for text. */
[data-status="secure"] {
  --status: light-dark(#4f9d78, #6fc7a0);
  --status-ink: light-dark(#24654a, #86d6b2);
}

[data-status="fading"] {
  --status: light-dark(#dda02b, #f0c05a);
  --status-ink: light-dark(#85580a, #f0c05a);
}

[data-status="critical"] {
  --status: light-dark(#d9532f, #ff7f5e);
  --status-ink: light-dark(#ad3414, #ff9a80);
}

[data-status="lost"] {
  --status: light-dark(#948d86, #8d8a94);
  --status-ink: light-dark(#67615b, #aaa7b0);
}

h2 {
  font-family: var(--font-heading);
  font-weight: 400;
  font-variant-numeric: lining-nums;
  letter-spacing: 0;
}

h3 {
  margin: 0;
  font: 1.12rem/1.3 var(--font-heading);
  font-variant-numeric: lining-nums;
  letter-spacing: 0;
}

.console {
  max-width: 1560px;
  margin: 0 auto;
  padding: 0 20px 32px;
}

.desk { display: grid; grid-template-columns: minmax(0, 1fr); gap: 18px; align-items: start; }
.desk > main { display: grid; grid-template-columns: minmax(0, 1fr); gap: 14px; }

@media (min-width: 1100px) {
  .desk { grid-template-columns: minmax(0, 1fr) clamp(350px, 28vw, 420px); }
}

/* A section's title, then its count, and then a line of help. */
.heading {
  display: flex;
  flex-wrap: wrap;
  align-items: baseline;
  gap: 0 0.6rem;
  margin-bottom: 6px;
}

.heading .count { font-size: 0.85rem; }
.heading p { margin: 0 0 0 auto; color: var(--muted-foreground); font-size: 0.8rem; }

@media (max-width: 720px) {
  .console { padding-inline: 12px; }
  .heading p { flex-basis: 100%; }
}

/* A card that holds a list of lots, in as many columns of --item-width as will fit. */
.tray {
  display: grid;
  grid-template-columns: repeat(auto-fill, minmax(var(--item-width, 240px), 1fr));
  gap: 0 4px;
  margin: 0;
  padding: 6px 8px;
  border: 1px solid var(--border);
  border-radius: 10px;
  outline: none;
  background: var(--card);
  list-style: none;
}

.tray > li { display: flex; align-items: center; min-width: 0; min-height: 42px; margin: 0; }
.tray .icon { color: var(--muted-foreground); }
