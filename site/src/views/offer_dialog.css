h2, dl, dd { margin: 0; }
h2 { outline: none; }
.offer { overflow-wrap: anywhere; }

.profits { display: flex; flex-wrap: wrap; gap: 0.5rem 2rem; }
.profits div { display: block; }
dt { color: var(--muted-foreground); font-size: 0.78rem; font-weight: 500; }
dd { font-variant-numeric: tabular-nums; }

footer { flex-wrap: wrap; justify-content: end; }
footer .alert { width: 100%; }
.back { margin-inline-end: auto; }

@media screen {
  .offer { width: 36rem; max-width: calc(100vw - 1rem); }

  /* The header and the footer stay in sight while a long listing scrolls. */
  .offer:has(> :global(header)) { display: flex; flex-direction: column; }
  .offer :global(.listing) { overflow-y: auto; }
}
