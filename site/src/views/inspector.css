.inspector {
  --thumbnail: 2.75rem;
  display: grid;
  gap: 0.65rem;
  padding: 0.85rem;
  border: 2px solid var(--primary);
  border-radius: 12px;
  background: var(--card);
}
header { display: flex; align-items: center; gap: 0.7rem; }
header div { flex: 1; min-width: 0; }
header button { align-self: start; }
h2 { margin: 0; font-size: 1.15rem; overflow-wrap: anywhere; }

.badges { display: flex; flex-wrap: wrap; gap: 0.3rem; }
.badges:not(:has(*)) { display: none; }
.badge.set { background: light-dark(#eee7fb, #392d54); color: light-dark(#553691, #d5c6f7); }

.stepper { display: flex; align-items: center; gap: 0.25rem; }
.stepper span { flex: 1; font-weight: 600; }
.stepper output { width: 2.25rem; font-size: 1.25rem; font-weight: 600; text-align: center; }

.figures {
  display: grid;
  grid-template-columns: auto auto;
  align-items: baseline;
  gap: 0.25rem 0.5rem;
  margin: 0;
}
dt { margin: 0; color: var(--muted-foreground); font-weight: 400; }
dd { margin: 0; font-weight: 600; text-align: end; }

.place { display: flex; flex: 1; align-items: center; gap: 0.3rem; }
.place b { margin-inline-end: auto; padding-inline-end: 0.75rem; font-weight: 500; }

/* Where there's no room beside the shelves, it floats over the foot of the window. */
@media screen and (max-width: 56rem) {
  .inspector {
    position: fixed;
    z-index: 5;
    inset: auto 0.5rem 0.5rem;
    max-width: 26rem;
    max-height: 60dvh;
    overflow-y: auto;
    margin-inline-start: auto;
    box-shadow: 0 4px 30px #0005;
  }
}
