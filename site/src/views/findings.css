.findings { min-height: 0; overflow-y: auto; margin: -3px; padding: 3px; }
ul { display: grid; gap: 0.5rem; margin: 0; padding: 0; list-style: none; }
li { margin: 0; }

.finding {
  display: flex;
  align-items: center;
  justify-content: start;
  gap: 0.65rem;
  width: 100%;
  padding: 0.55rem 0.7rem;
  border: 1px solid var(--border);
  border-radius: 12px;
  background: var(--card);
  line-height: 1.3;
  text-align: start;
  overflow-wrap: anywhere;
}
.finding:hover { border-color: var(--input); }
.finding span { display: grid; }
.finding :global(svg) {
  flex: none;
  box-sizing: content-box;
  width: 1rem;
  height: 1rem;
  padding: 0.35rem;
  border-radius: 50%;
  background: var(--alarm);
  color: white;
}
.finding[data-kind="unplaced"] :global(svg) { background: var(--required); }
.finding[data-kind="separated"] :global(svg) { background: var(--separated); }
.finding[data-kind="sell_out"] :global(svg) {
  background: var(--destructive-soft);
  color: var(--destructive);
}

.all-clear {
  display: grid;
  justify-items: center;
  gap: 0.4rem;
  padding: 1.5rem 1rem;
  border: 1px solid var(--border);
  border-radius: 12px;
  background: var(--card);
  text-align: center;
}
.all-clear :global(svg) { width: 2rem; height: 2rem; color: var(--success); }
.all-clear h2 { margin: 0; }
.all-clear p { margin: 0; color: var(--muted-foreground); }
