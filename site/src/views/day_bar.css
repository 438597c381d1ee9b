.day-bar { display: flex; flex-wrap: wrap; align-items: end; gap: 0.75rem 1.25rem; }
.setting { display: grid; gap: 0.2rem; }
.setting > span, dt { color: var(--muted-foreground); font-size: 0.78rem; font-weight: 500; }
.segmented [aria-pressed="true"] { background: var(--primary); color: var(--primary-foreground); }

.totals { display: flex; flex-wrap: wrap; gap: 0.5rem 1.75rem; margin: 0 0 0 auto; }
.totals div { display: block; }
dd {
  margin: 0;
  font-size: 1.5rem;
  font-weight: 600;
  font-variant-numeric: tabular-nums;
  line-height: 1.3;
}
.bad { color: var(--destructive); }

@media (max-width: 40rem) {
  .setting, .totals { width: 100%; }
  .segmented { display: grid; grid-template-columns: 1fr 1fr; width: 100%; }
  .totals { display: grid; grid-template-columns: 1fr 1fr; column-gap: 0.75rem; }
  dd { font-size: 1.2rem; }
}

@media print {
  .day-bar { display: none; }
}
