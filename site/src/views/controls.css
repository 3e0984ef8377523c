aside { display: grid; gap: 1.1rem; align-content: start; }
fieldset { display: grid; gap: 0.45rem; margin: 0; padding: 0; border: 0; min-width: 0; }

legend {
  margin-bottom: 0.45rem;
  padding: 0;
  font: var(--caption);
  letter-spacing: 0.12em;
  text-transform: uppercase;
  color: var(--muted-foreground);
}

.animals { display: grid; grid-template-columns: repeat(4, minmax(0, 1fr)); gap: 0.3rem; }

.animals button {
  display: grid;
  gap: 0.3rem;
  justify-content: center;
  justify-items: center;
  padding: 0.6rem 0 0.4rem;
  border-radius: 10px;
  font-size: 0.78rem;
}

.animals button:hover { background: rgb(0 0 0 / 0.06); }
.animals button[aria-pressed="true"] { background: var(--ink); color: white; }
.animals span { width: 2.5rem; }

.switches { display: flex; gap: 1rem; justify-content: space-between; }
.switches label { display: flex; align-items: center; }

.inks { display: flex; gap: 0.7rem; padding: 0.25rem; }

.inks button {
  width: 1.7rem;
  height: 1.7rem;
  min-height: 0;
  padding: 0;
  border-radius: 50%;
  background: currentColor;
}

.inks button[aria-pressed="true"] { box-shadow: 0 0 0 2px var(--paper), 0 0 0 4px currentColor; }

/* This ring goes outside the one that marks the chosen color. */
.inks button:focus-visible { outline-color: CanvasText; outline-offset: 5px; }
