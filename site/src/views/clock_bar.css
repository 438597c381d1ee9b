.clock-bar {
  display: flex;
  flex-wrap: wrap;
  align-items: center;
  gap: 0.25rem 0.75rem;
  margin-block: -0.35rem;
}
.play { min-width: 7.5rem; }
.time { min-width: 2.5rem; font-variant-numeric: tabular-nums; }
input { flex: 1 1 8rem; width: auto; min-width: 0; max-width: none; }
