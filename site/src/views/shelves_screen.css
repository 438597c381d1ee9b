.screen { display: grid; grid-template-columns: minmax(0, 1fr); align-items: start; gap: 1rem; }
aside { display: flex; flex-direction: column; gap: 0.75rem; outline: none; }

@media screen and (max-width: 56rem) {
  .has-selection { padding-bottom: 18rem; }
}

@media screen and (min-width: 56.01rem) {
  .screen { grid-template-columns: minmax(0, 1fr) 20.5rem; }
  aside { position: sticky; top: 0.75rem; max-height: calc(100dvh - 1.5rem); }
}
