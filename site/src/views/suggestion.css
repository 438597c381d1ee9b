.suggestion {
  display: grid;
  gap: 0.5rem;
  margin: 0;
  padding: 0.75rem 0.85rem;
  border: 1px solid var(--border);
  border-radius: 12px;
  background: var(--card);
  overflow-wrap: anywhere;
}
h3 { margin: 0; color: var(--primary-text); font-size: 1rem; }
.urgent { border-color: color-mix(in srgb, var(--destructive) 45%, transparent); }
.urgent h3 { color: var(--destructive); }
.step { display: flex; align-items: center; gap: 0.6rem; line-height: 1.3; }
p { margin: 0; }
.separates { display: flex; align-items: center; gap: 0.6rem; font-weight: 600; line-height: 1.3; }
.separates :global(svg) {
  flex: none;
  box-sizing: content-box;
  width: 1rem;
  height: 1rem;
  padding: 0.35rem;
  border-radius: 50%;
  background: var(--separated);
  color: white;
}
footer {
  display: flex;
  flex-wrap: wrap;
  align-items: center;
  justify-content: space-between;
  gap: 0.5rem;
}
