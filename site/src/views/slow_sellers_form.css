input { max-width: 8rem; }
header p, ol { margin: 0; }
.slow-sellers { overflow-wrap: anywhere; }
.listing, ol { display: grid; gap: 0.4rem; }
.listing { margin-top: 0.85rem; }
ol { padding: 0; }
li { display: flex; align-items: center; gap: 0.6rem; margin: 0; }

footer { flex-wrap: wrap; justify-content: end; }
footer .alert { width: 100%; }

/* A long list scrolls between the totals and the buttons. */
@media screen {
  .slow-sellers { display: flex; flex-direction: column; width: 36rem; max-width: calc(100vw - 1rem); }
  .listing { min-height: 3rem; overflow-y: auto; }
}
