.note { margin: 0 0 10px; color: var(--muted-foreground); font-size: 0.85rem; }
.freezers { display: grid; grid-template-columns: repeat(2, minmax(0, 1fr)); gap: 10px; }

.freezer {
  padding: 8px 10px 10px;
  border: 3px solid light-dark(#cfdde4, #2d3e47);
  border-radius: 12px;
  background: light-dark(#eaf3f7, #16232a);
}

.failed { border-color: var(--destructive); background: var(--destructive-soft); }

header { display: flex; align-items: baseline; justify-content: space-between; }

header span {
  display: inline-flex;
  align-items: center;
  gap: 4px;
  color: light-dark(#2a6b99, #7dbde8);
  font-size: 0.78rem;
}

.failed header span { color: var(--destructive); font-weight: 600; }

.shelf {
  display: grid;
  grid-template-columns: 48px repeat(15, minmax(0, 1fr));
  align-items: end;
  gap: 3px;
  padding-top: 8px;
  border-bottom: 3px solid light-dark(#b9ccd6, #3a4f5a);
}

.tag {
  --art-size: 22px;
  display: grid;
  justify-items: center;
  font-size: 0.68rem;
  line-height: 1.2;
}

.jar {
  position: relative;
  display: flex;
  align-items: end;
  height: 36px;
  min-height: 0;
  overflow: hidden;
  padding: 0;
  border: 1px solid light-dark(#a9bcc6, #4a606b);
  border-top: 4px solid var(--status);
  border-radius: 3px 3px 5px 5px;
  background: light-dark(#ffffffb0, #ffffff0d);
  cursor: pointer;
}

.jar i {
  width: 100%;
  background: radial-gradient(#00000030 25%, transparent 35%) 0 100% / 4px 4px, var(--status);
  transition: height 0.5s, background-color 0.5s;
}

.jar::after {
  content: "";
  position: absolute;
  inset: auto 0 25%;
  border-top: 1px solid light-dark(#0000007a, #ffffff90);
}

.boxed { position: absolute; inset: 1px 0 auto; display: flex; justify-content: center; }

.boxed :global(svg) {
  width: min(13px, 100%);
  height: auto;
  padding: 1px;
  border-radius: 50%;
  color: #fff;
  background: #2a6b99;
}

.jar:hover { translate: 0 -2px; }
.jar[data-status="lost"] { opacity: 0.45; }
.jar[aria-pressed="true"] { outline: 2px solid var(--foreground); outline-offset: 1px; }
.rescued { box-shadow: 0 0 0 2px var(--frost); }

@media (max-width: 720px) {
  .freezers { grid-template-columns: minmax(0, 1fr); }
}
