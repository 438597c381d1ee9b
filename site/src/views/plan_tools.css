.choices { display: grid; gap: 0.1rem; }
.choices p { margin: 0 0 0.4rem; }
.choices :global(button) { justify-content: start; width: 100%; }
.backup { margin-block-end: 0; }
