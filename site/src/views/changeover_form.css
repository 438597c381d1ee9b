fieldset { min-width: 0; margin: 0 0 0.85rem; }
footer { justify-content: end; }
input[inputmode] { max-width: 8rem; }

.picker { display: grid; grid-template-columns: minmax(0, 1fr); gap: 0.35rem; }
.picker :global(input) { width: 100%; }
.picker :global([role="listbox"]) { max-height: min(18rem, 35dvh); overflow-y: auto; }
.picker :global([role="option"]) { display: flex; align-items: center; gap: 0.6rem; }
.picker b { margin-inline-end: auto; font-weight: 500; overflow-wrap: anywhere; }

.tick {
  display: grid;
  flex: none;
  place-items: center;
  width: 1.1rem;
  height: 1.1rem;
  border: 1.5px solid var(--input);
  border-radius: 4px;
  color: var(--primary-foreground);
}
.tick :global(svg) { visibility: hidden; width: 0.85rem; height: 0.85rem; stroke-width: 3; }
.picker :global([aria-checked="true"]) .tick { border-color: var(--primary); background: var(--primary); }
.picker :global([aria-checked="true"]) .tick :global(svg) { visibility: visible; }
