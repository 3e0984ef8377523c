/* This lies exactly over the mark, in the first row of the stage's figure. */
.spotlight {
  position: absolute;
  inset: 0;
  grid-area: 1 / 1 / 2 / 2;
  width: 100%;
  height: 100%;
  pointer-events: none;
}

.spotlight circle { fill: none; stroke: #15202f; stroke-width: 2px; vector-effect: non-scaling-stroke; }

/* This lets the ring show on any ink. */
.spotlight .halo { stroke: white; stroke-width: 5px; }
