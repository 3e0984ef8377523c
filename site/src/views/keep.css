.keep {
  display: grid;
  grid-template-columns: repeat(4, minmax(0, 1fr));
  gap: 0.2rem;
  min-width: 0;
  margin: 0 0 0.2rem;
  padding: 0;
  border: 0;
}

legend { margin-bottom: 0.25rem; padding: 0; font: inherit; }

button {
  position: relative;
  display: flex;
  flex-direction: column;
  gap: 0.2rem;
  align-items: center;
  justify-content: start;
  padding: 0.35rem 0.15rem 0.2rem;
  border: 1px solid rgb(0 0 0 / 0.1);
  border-radius: 10px;
  background: var(--paper);
  color: var(--foreground);
  font-size: 0.7rem;
  line-height: 1.2;
  text-align: center;
}

button:hover { background: color-mix(in srgb, var(--paper), black 5%); }
button[aria-pressed="true"] { border-color: var(--ink); background: white; }

.picture { width: 2.9rem; height: 2.9rem; overflow: visible; }
circle { fill: none; stroke: var(--ink); stroke-width: 1.25px; vector-effect: non-scaling-stroke; }

.tick {
  position: absolute;
  inset: -0.2rem -0.15rem auto auto;
  display: grid;
  padding: 0.12rem;
  border-radius: 50%;
  background: var(--ink);
  color: white;
}

.tick :global(svg) { width: 0.7rem; height: 0.7rem; stroke-width: 3.5; }

@media (34rem < width <= 54rem) and (orientation: portrait) {
  .keep { grid-template-columns: repeat(7, minmax(0, 1fr)); }
}
