input { max-width: 8rem; }
header p, ol { margin: 0; }
.listing, ol { display: grid; gap: 0.4rem; }
.listing { margin-top: 0.85rem; }
ol { padding: 0; }
li { display: flex; align-items: center; gap: 0.6rem; margin: 0; }
footer { flex-wrap: wrap; justify-content: end; }

@media screen {
  .listing { min-height: 3rem; }
}
