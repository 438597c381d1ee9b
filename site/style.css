@import "stet/look";

@palette { color: #1f6b5c; gray: warm }

:root {
  --font-heading: "Iowan Old Style", "Palatino Linotype", Palatino, Georgia, serif;
  --paper: light-dark(#f8f4ec, #171512);
  --back-wall: light-dark(#f1e9da, #2f2a23);
  --alarm: #b3261e;
  --required: #24594f;
  --kept: #2b5c9e;
  --separated: #6b4aa8;
  --wood: light-dark(#c39a68, #7d5c38);
}

h2 { font-family: var(--font-heading); letter-spacing: 0; }
dialog h2 { font-size: 1.3rem; }

/* A product's picture and its name. */
.named {
  display: inline-flex;
  align-items: center;
  gap: 0.6rem;
  font-weight: 600;
  vertical-align: middle;
}

/* The frame of each screen but the shelves. */
@media screen {
  .panel {
    display: grid;
    grid-template-columns: minmax(0, 1fr);
    gap: 0.9rem;
    padding: clamp(0.75rem, 2vw, 1.25rem);
    border: 1px solid var(--border);
    border-radius: 12px;
    background: var(--card);
  }
  .panel :is(tr, td, th) { background: var(--card); }
  .panel > header {
    display: flex;
    flex-wrap: wrap;
    align-items: center;
    justify-content: space-between;
    gap: 0.75rem;
  }
  .panel > header h2 { margin: 0; font-size: 1.3rem; }
}

@page { margin: 1.2cm; }
