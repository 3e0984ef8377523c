@import "stet/look";

@palette { color: #c93a50; gray: warm; buttons: ink }

:root {
  --font-heading: "Iowan Old Style", "Palatino Linotype", Palatino, Georgia, "Liberation Serif", serif;
  --caption: 600 0.7rem/1 var(--font-sans);
  --paper: #faf6ee;
}

html, body { background: var(--paper); }
svg[role="img"] { display: block; width: 100%; height: auto; }

.page {
  --primary: var(--ink);
  --primary-text: var(--ink);
  --ring: var(--ink);
  max-width: 92rem;
  margin-inline: auto;
  padding: 1.25rem 2rem 3rem;
  background: var(--paper);
}

.page > header {
  display: flex;
  flex-wrap: wrap;
  gap: 0.75rem 2rem;
  align-items: center;
  justify-content: space-between;
  margin-bottom: 1.25rem;
}

h1 { margin: 0; font-size: 2rem; font-weight: 500; line-height: 1.1; }
h1 em { color: var(--ink); }
h2 { margin: 0; font: 500 1.5rem var(--font-heading); }

section > hgroup {
  display: flex;
  flex-flow: row wrap;
  gap: 0 1rem;
  align-items: baseline;
  margin-bottom: 0.6rem;
}

hgroup p { margin: 0.15rem 0 0; color: var(--muted-foreground); }

main {
  display: grid;
  grid-template-columns: 17rem minmax(0, 1fr);
  gap: 1.75rem 2.25rem;
  align-items: start;
}

main > *, .workbench > * { grid-column: 2; }
.workbench { display: contents; }
.workbench > aside { grid-column: 1; grid-row: 1 / span 3; }
.toolbar { gap: 0.25rem; }

/* Controls that are taller than the window scroll by themselves, so the mark stays in view. */
@media screen and (width > 54rem) {
  .workbench > aside {
    position: sticky;
    top: 0.5rem;
    max-height: calc(100dvh - 1rem);
    overflow-y: auto;
    scrollbar-width: thin;

    /* This is room for the focus rings, which would be cut off. */
    margin: -0.5rem;
    padding: 0.5rem;
  }

  /* Without this, the focus would bring a control to the middle, and the page along with it. */
  .workbench > aside :is(button, input) { scroll-margin-block: 75dvh 0.5rem; }
}

@media screen and (width <= 54rem) {
  .page { padding: 1rem 0.9rem 2rem; }
  .page > header { gap: 0.5rem; margin-bottom: 0.75rem; }
  h1 { font-size: 1.7rem; }
  main { display: flex; flex-direction: column; align-items: stretch; }
  .workbench { display: flex; flex-direction: column; gap: 1rem; }
  .toolbar { gap: 0; }
  .toolbar button { padding-inline: 0.4rem; }
}

/* On a phone that's on its side, the mark stays beside the controls. */
@media screen and (40rem <= width <= 54rem) and (orientation: landscape) {
  .workbench { display: grid; grid-template-columns: 17rem minmax(0, 1fr); align-items: start; }
  .workbench > aside { grid-row: 1; }
  .workbench > .stage { position: sticky; top: 0.4rem; }
}

/* A high-contrast theme would blank the colors, and put the drawings on the wrong ground. */
.stage, .sample, .inks button, .keep button { forced-color-adjust: none; }

/* A printout is the construction sheet alone. */
@page { size: landscape; margin: 8mm; }

@media print {
  html, body, .page { padding: 0; background: none; }
  main { display: block; }
  .page > header, main > :not(#takeaway) { display: none; }
}
