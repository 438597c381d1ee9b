.masthead {
  display: flex;
  flex-wrap: wrap;
  align-items: center;
  gap: 0.25rem 0.75rem;
  padding: 0.5rem var(--gutter);
  border-bottom: 1px solid var(--border);
  background: var(--card);
}
.logo {
  display: grid;
  place-items: center;
  width: 2.4rem;
  height: 2.4rem;
  border-radius: 10px;
  background: var(--primary);
  color: var(--primary-foreground);
}
.logo :global(svg) { width: 1.4rem; height: 1.4rem; }
hgroup { display: block; min-width: 0; max-width: 16rem; }
h1 { margin: 0; font-size: 1.25rem; line-height: 1.2; }
hgroup p {
  overflow: hidden;
  margin: 0;
  font-size: 0.8rem;
  text-overflow: ellipsis;
  white-space: nowrap;
}
.tools { display: flex; gap: 0.25rem; margin-inline-start: auto; }
.screens { margin: 0 0 -0.5rem 1.5rem; align-self: end; border: 0; box-shadow: none; }
.screens :global([role="tab"]) { min-height: 2.9rem; font-size: 0.95rem; }
.screen { margin: 0; padding: 0; }
.unreadable { display: flex; flex-wrap: wrap; align-items: center; gap: 0.5rem 1rem; }
.unreadable p { margin: 0; }

@media (max-width: 48rem) {
  hgroup { flex: 1; }
  .screens { order: 1; width: 100%; margin-inline: 0; justify-content: space-around; }
}

@media screen {
  .page {
    --gutter: max(clamp(0.75rem, 2vw, 1.5rem), 50vw - 50rem);
    min-height: 100dvh;
    background: var(--paper);
  }
  main {
    display: grid;
    grid-template-columns: minmax(0, 1fr);
    gap: 1rem;
    padding: 0.9rem var(--gutter) 3rem;
  }
}

@media print {
  .masthead, main:has(~ :global(dialog.proposal)) { display: none; }
}
