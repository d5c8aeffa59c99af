.field {
  display: grid;
  grid-auto-columns: minmax(0, 1fr);
  grid-auto-flow: column;
  grid-template-rows: 1fr 1fr;
  gap: 6px;
  margin: 0;
  padding: 0;
  list-style: none;
}

.plot {
  position: relative;
  display: grid;
  grid-template-columns: minmax(0, 1fr);
  min-height: 84px;
  margin: 0;
  border-radius: 8px;
  color: #f7efe2;
  background: repeating-linear-gradient(#46321f 0 10px, #402d1b 10px 14px);
}

.unfunded {
  place-items: center;
  color: var(--muted-foreground);
  background: repeating-linear-gradient(135deg, light-dark(#eceadb, #22231b) 0 8px, light-dark(#e5e5d2, #1d1e17) 8px 16px);
}

.stake {
  position: absolute;
  top: 5px;
  left: 8px;
  font-size: 0.7rem;
  opacity: 0.75;
  pointer-events: none;
}

small { font-size: 0.74rem; text-align: center; }

.vacant, .planted {
  width: 100%;
  border-radius: 8px;
  color: inherit;
  background: none;
  cursor: pointer;
}

.vacant {
  display: flex;
  align-items: center;
  justify-content: center;
  gap: 4px;
  outline: 1px dashed #f7efe255;
  outline-offset: -4px;
}

.vacant:hover, .planted:hover { background: #ffffff14; }
.vacant:focus-visible { outline: 2px solid #fff; }

.planted {
  display: grid;
  grid-template-columns: minmax(0, 1fr);
  align-content: center;
  gap: 0;
  padding: 5px 4px;
  line-height: 1.3;
  text-align: center;
}

.planted[aria-pressed="true"] { box-shadow: inset 0 0 0 2px #f0d9a8; }
.planted b { overflow: hidden; font-weight: 500; text-overflow: ellipsis; white-space: nowrap; }
.planted small { color: #dccdb6; }
em { color: var(--status-ink); font-style: normal; white-space: nowrap; }

.plants {
  --art-size: 32px;
  display: flex;
  justify-content: center;
  transform-origin: bottom;
  animation: come-up 0.5s ease-out;
}

.uproot {
  position: absolute;
  top: 0;
  right: 0;
  display: grid;
  place-items: center;
  width: 28px;
  height: 28px;
  border-radius: 8px;
  color: #dccdb6;
  cursor: pointer;
}

.uproot:hover { color: #fff; background: #00000040; }

@keyframes come-up {
  from { transform: scale(0.5, 0.1); opacity: 0; }
}

@media (prefers-reduced-motion: reduce) {
  .plants { animation: none; }
}

/* On a phone the field is turned on its side, which keeps every plot's neighbors. */
@media (max-width: 720px) {

  .field {
    grid-auto-flow: row;
    grid-template-columns: repeat(2, minmax(0, 1fr));
    grid-template-rows: none;
  }

}
