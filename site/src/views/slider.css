.slider { display: grid; grid-template-columns: auto 1fr; gap: 0; align-items: baseline; }
.slider input { grid-column: 1 / -1; width: 100%; margin: 0; accent-color: var(--ink); }

.reading {
  justify-self: end;
  font-size: 0.8rem;
  font-weight: 400;
  font-variant-numeric: tabular-nums;
  color: var(--muted-foreground);
}
