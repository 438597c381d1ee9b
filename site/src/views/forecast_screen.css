.timeline { display: flex; flex-wrap: wrap; align-items: center; gap: 0.1rem 0.75rem; width: 100%; }

/* The stripes show through for the time that the shelf is empty. */
.track {
  flex: 1 1 8rem;
  height: 0.8rem;
  overflow: hidden;
  border-radius: 1rem;
  background: repeating-linear-gradient(135deg, var(--destructive) 0 2px, var(--destructive-soft) 2px 6px);
}
.in-stock {
  display: block;
  height: 100%;
  background: light-dark(#7db8a6, #3f8672);
  transition: width 0.3s;
}
.tight .in-stock { background: #e8bb4a; }

.verdict { flex: 0 1 11.5rem; color: var(--muted-foreground); text-align: start; }
.tight .verdict { color: var(--warning); }
.sold-out .verdict { color: var(--destructive); font-weight: 600; }

@media (min-width: 56rem) {
  .panel :global(.timeline-cell) { width: 45%; }
}
