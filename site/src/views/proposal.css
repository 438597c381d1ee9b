h3, p, ol, .proposal :global(footer .alert) { margin: 0; }
h3 { font-family: var(--font-sans); font-size: 1rem; }
li { margin: 0.15rem 0; }
.changed { font-weight: 600; }

.shelves {
  display: grid;
  grid-template-columns: repeat(auto-fill, minmax(min(19rem, 100%), 1fr));
  gap: 0.75rem 1.5rem;
  margin-top: 0.4rem;
}
.order, .left-out { margin-top: 0.85rem; }
.blocked { margin: 0.75rem 0; }
section { padding-top: 0.4rem; border-top: 1px solid var(--border); break-inside: avoid; }

@media screen {
  .proposal:has(.listing) { width: 50rem; }
  .listing { min-height: 6rem; }
}

@media print {
  .proposal :global(footer :is(button, .success)) { display: none; }
}
