.waiting {
  display: flex;
  align-items: center;
  gap: 0.5rem;
  padding: 0.35rem 0.25rem;
  background: none;
}

.standing {
  display: block;
  width: calc(var(--run) * var(--mm));
  min-width: 0;
  padding: 0;
  border: 0;
  border-radius: 4px;
  background: none;
  cursor: grab;
  scroll-margin-block: 3rem;
}
.standing:hover .space { background: #fff3; }
.standing[aria-pressed="true"] {
  background: color-mix(in srgb, var(--primary) 22%, transparent);
  box-shadow: inset 0 0 0 2px var(--ring);
}
.standing[aria-pressed="true"] .ticket { box-shadow: 0 0 0 3px var(--ring); }

.space {
  position: relative;
  display: flex;
  align-items: flex-end;
  height: calc(var(--headroom) * var(--mm));
  overflow: hidden;
}
.pile { display: block; width: 100%; height: calc(var(--rise) * var(--mm)); }

.ticket {
  display: grid;
  align-content: center;
  height: calc(var(--plank) - 10px);
  margin: 6px 2px 4px;
  border-radius: 2px;
  background: #fffdf6;
  box-shadow: 0 0 0 1px #0002;
  color: #2b241b;
  font-size: 0.72rem;
  line-height: 1.25;
  text-align: center;
}
.ticket > * {
  overflow: hidden;
  padding: 0 2px;
  color: inherit;
  font-size: inherit;
  text-overflow: ellipsis;
  white-space: nowrap;
}
.ticket.tight { background: #ffe49a; }
.ticket.sold-out { background: var(--alarm); color: white; }

.marks { display: flex; gap: 2px; }
.space .marks { position: absolute; top: 3px; right: 3px; flex-wrap: wrap; justify-content: end; }
.mark {
  display: grid;
  place-items: center;
  width: 1.3rem;
  height: 1.3rem;
  border-radius: 50%;
  color: white;
  box-shadow: 0 0 0 1.5px #fffdf6;
}
.mark :global(svg) { width: 0.85rem; height: 0.85rem; }
.required { background: var(--required); }
.kept { background: var(--kept); }
.hazard { background: var(--alarm); }
.apart { background: var(--separated); }
.reach { display: flex; color: var(--warning); }
.reach :global(svg) { width: 1rem; height: 1rem; }

.legend {
  display: flex;
  flex-wrap: wrap;
  gap: 0.5rem 1.25rem;
  margin: 0;
  padding: 0;
  color: var(--muted-foreground);
  font-size: 0.8rem;
}
.legend li { display: flex; align-items: center; gap: 0.4rem; margin: 0; }
.legend .ticket { width: 1.4rem; height: 0.9rem; margin: 0; }
