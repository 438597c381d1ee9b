.form-dialog { width: 36rem; max-width: calc(100vw - 1rem); }
.form-dialog :global(form) { max-width: none; gap: 0.85rem; }
.form-dialog :global(.field-row) {
  display: grid;
  grid-template-columns: repeat(auto-fit, minmax(7.25rem, 1fr));
  align-items: start;
  gap: 0.6rem;
}
.form-dialog :global(.field-row label > :is(input:not([type="checkbox"]), select)) {
  width: 100%;
  min-width: 0;
}
.field { display: grid; overflow-wrap: anywhere; }
fieldset { min-width: 0; margin: 0; }
legend {
  margin-bottom: 0.25rem;
  color: var(--primary-text);
  font-size: 0.75rem;
  font-weight: 600;
  letter-spacing: 0.05em;
  text-transform: uppercase;
}
footer { justify-content: end; }
.delete { margin-inline-end: auto; }
