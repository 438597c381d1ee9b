.hint { grid-column: 1 / -1; }
.choices { --thumbnail: 1.6rem; display: flex; flex-wrap: wrap; grid-column: 1 / -1; gap: 0.2rem; }
.choice { position: relative; display: flex; min-height: 0; padding: 0.3rem; border-radius: 8px; }
.choice:hover { background: var(--secondary); }
.choice input {
  position: absolute;
  inset: 0;
  width: 100%;
  height: 100%;
  margin: 0;
  border-radius: 0;
  opacity: 0;
  cursor: pointer;
}
.choice:has(:checked) { box-shadow: 0 0 0 2px var(--ring); }
.choice:has(:focus-visible) { outline: 2px solid var(--foreground); outline-offset: 2px; }
