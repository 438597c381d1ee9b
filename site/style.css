@import "stet/look";

@palette { color: #1f6b5c; gray: warm }

:root {
  --font-heading: "Iowan Old Style", "Palatino Linotype", Palatino, Georgia, serif;
  --paper: light-dark(#f8f4ec, #171512);
  --back-wall: light-dark(#f1e9da, #2f2a23);
  --alarm: #b3261e;
  --required: #24594f;
  --separated: #6b4aa8;
  --wood: light-dark(#c39a68, #7d5c38);
}

h2 { font-family: var(--font-heading); letter-spacing: 0; }
dialog h2 { font-size: 1.3rem; }
