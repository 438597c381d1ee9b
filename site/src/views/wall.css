.wall { display: grid; grid-template-columns: minmax(0, 1fr); gap: 1rem; }
h2, h3, p { margin: 0; }
h2 { font-size: 1.1rem; }

.stockroom {
  padding: 0.6rem 0.9rem 0.75rem;
  border: 1.5px dashed var(--wood);
  border-radius: 12px;
}
.stockroom header {
  display: flex;
  flex-wrap: wrap;
  align-items: baseline;
  gap: 0.25rem 0.75rem;
  margin-bottom: 0.4rem;
}
.add { margin-inline-start: auto; }
.crates { min-height: 3rem; max-height: 11rem; overflow-y: auto; margin: -3px; padding: 3px; }
.crates :global(.sortable-row) { gap: 0; padding: 0 0.6rem 0 0; background: var(--card); }
.crates :global(.sortable-row:has(.waiting[aria-pressed="true"])) {
  box-shadow: 0 0 0 2px var(--ring);
}

.fixtures { display: flex; flex-wrap: wrap; gap: 1rem; }

.fixture {
  flex: var(--fixture-width) 1 max(17rem, var(--fixture-width) * 0.38px);
  min-width: 0;
  max-width: max(20rem, var(--span) * 0.8px + 2rem);
  padding: 0.75rem 0.9rem 0.6rem;
  border: 1px solid var(--border);
  border-radius: 12px;
  background: var(--card);
  container-type: inline-size;
}

/* Every length in a drawing is a number of millimeters times --mm. */
.case {
  --mm: clamp(0.22px, (100cqw - 2px) / var(--span), 0.8px);
  overflow-x: auto;
  padding-bottom: 0.5rem;
}

.shelf header {
  position: sticky;
  left: 0;
  display: flex;
  align-items: center;
  gap: 0.5rem;
  min-height: 2rem;
  margin-top: 0.3rem;
}
.shelf h3 { font-family: var(--font-sans); font-size: 0.9rem; overflow-wrap: anywhere; }
.shelf h3 button {
  display: flex;
  align-items: center;
  gap: 0.3rem;
  min-height: 1.5rem;
  padding: 0;
  font: inherit;
}
.shelf h3 :global(svg) {
  width: 0.75rem;
  height: 0.75rem;
  margin: 0;
  color: var(--muted-foreground);
}
.shelf small { white-space: nowrap; }
.spare { margin-inline-start: auto; color: var(--muted-foreground); }
.spare.over {
  padding: 0 0.5rem;
  border-radius: 1rem;
  background: var(--destructive-soft);
  color: var(--destructive);
  font-weight: 600;
}

/* The back wall and the plank are drawn behind the goods. */
.bay { --plank: 2.75rem; position: relative; }
.bay::before, .bay::after {
  content: "";
  position: absolute;
  left: 0;
  width: calc(var(--width) * var(--mm));
}
.bay::before {
  top: 0;
  bottom: var(--plank);
  border-radius: 4px 4px 0 0;
  background: var(--back-wall);
  box-shadow: inset 0 10px 12px -8px #0003;
}
.bay.in-reach::before {
  background: repeating-linear-gradient(135deg, #d9a02018 0 9px, transparent 9px 18px), var(--back-wall);
}
.bay::after {
  bottom: 0;
  height: var(--plank);
  border-radius: 0 0 4px 4px;
  background: linear-gradient(#fff4 0 2px, transparent 2px, #0002), var(--wood);
  box-shadow: 0 3px 4px -1px #0004;
}

.goods {
  position: relative;
  z-index: 1;
  flex-wrap: nowrap;
  gap: 0;
  min-height: calc(var(--headroom) * var(--mm) + var(--plank));
}
.goods :global(.sortable-row) { flex: none; gap: 0; padding: 0; border: 0; background: none; }

/* A row that's lifted has a position of its own, in the window. */
.goods :global(.sortable-row:not(.lifted)) { position: relative; }

/* The handle is how the keyboard moves a product, so it shows on focus as well as on hover. */
.goods :global(.sortable-handle) {
  position: absolute;
  z-index: 1;
  top: 0;
  left: 0;
  opacity: 0;
}
.wall:not(.by-touch) .goods :global(.sortable-row:is(:hover, :focus-within) .sortable-handle),
.goods :global(.sortable-handle:focus-visible) { opacity: 0.9; }

/* A handle moves its product at once, so a finger only gets the selected product's, which shows. */
.goods :global(.sortable-row:has(.standing[aria-pressed="true"]) .sortable-handle) { opacity: 0.9; }
.goods :global(.sortable-row:has(.standing[aria-pressed="false"]) .sortable-handle) {
  touch-action: auto;
}
.by-touch :global(.sortable-row:has(.standing[aria-pressed="false"]) .sortable-handle) {
  pointer-events: none;
}

/* A narrow product's handle mustn't catch a swipe from its neighbor. */
.by-touch .goods :global(.sortable-handle) { min-width: 0; max-width: 100%; }

/* A drag's gap takes the size of what was lifted, which is wrong when that's from the other kind of list. */
.goods > :global(li:not(:has(.standing))) {
  align-self: stretch;
  height: auto !important;
  max-width: 5rem;
}
.crates > :global(li:not(:has(.waiting))) { max-height: 2.6rem; }

/* If the gap were narrower, a neighbor would slide under a resting finger and swap places with it. */
.by-touch .goods:has(:global(.lifted)) > :global(li:not(:has(.standing))) { max-width: none; }

/* This lies over all of a shelf's rows. It's clipped away unless they're wider than the panel. */
.run {
  position: absolute;
  z-index: 2;
  inset: 0 auto 0 0;
  display: flex;
  justify-content: end;
  /* Scrolling can stop a fraction of a pixel short of the end. */
  width: calc(var(--run) * var(--mm) - 2px);
  clip-path: inset(0 0 0 clamp(0px, (100cqw - var(--run) * var(--mm)) * 100000, 100%));
  pointer-events: none;
}
.edge { position: sticky; right: 0; display: flex; align-items: center; container-type: scroll-state; }
.more {
  border-radius: 1rem 0 0 1rem;
  background: var(--alarm);
  color: white;
  box-shadow: 0 0 0 2px var(--card), 0 2px 8px #0005;
  font-weight: 600;
  pointer-events: auto;
}

/* Hiding it by `visibility` would send every test of a full shelf to Chromium, which is slow. */
@container not scroll-state(stuck: right) {
  .more { scale: 0; }
}
