h2, h3, p, dl, dd, ol { margin: 0; }
h2 { outline: none; }
h3 { font-family: var(--font-sans); font-size: 1rem; }
li { margin: 0.15rem 0; }
.changed { font-weight: 600; }
.proposal { overflow-wrap: anywhere; }

.profits { display: flex; flex-wrap: wrap; gap: 0.5rem 2rem; }
.profits div { display: block; }
dt { color: var(--muted-foreground); font-size: 0.78rem; font-weight: 500; }
dd { font-variant-numeric: tabular-nums; }

.shelves {
  display: grid;
  grid-template-columns: repeat(auto-fill, minmax(min(19rem, 100%), 1fr));
  gap: 0.75rem 1.5rem;
  margin-top: 0.4rem;
}
.order, .left-out { margin-top: 0.85rem; }
.blocked { margin: 0.75rem 0; }
section { padding-top: 0.4rem; border-top: 1px solid var(--border); break-inside: avoid; }

footer { flex-wrap: wrap; justify-content: end; }
footer .alert { width: 100%; }
.back { margin-inline-end: auto; }

@media screen {
  .proposal { width: 36rem; max-width: calc(100vw - 1rem); }

  /* A long list scrolls between the totals and the buttons. */
  .proposal:has(.listing) { display: flex; flex-direction: column; width: 50rem; }
  .listing { min-height: 6rem; overflow-y: auto; }
}

@media print {
  footer button, footer .success { display: none; }
}
