@import "stet/look";

@palette { color: #c93a50; gray: warm; buttons: ink }

:root {
  --font-heading: "Iowan Old Style", "Palatino Linotype", Palatino, Georgia, "Liberation Serif", serif;
  --caption: 600 0.7rem/1 var(--font-sans);
  --paper: #faf6ee;
}

html, body { background: var(--paper); }
svg[role="img"] { display: block; width: 100%; height: auto; }

.page { --primary: var(--ink); max-width: 92rem; margin-inline: auto; padding: 1.25rem 2rem 3rem; background: var(--paper); }
.page > header { display: flex; flex-wrap: wrap; gap: 0.75rem 2rem; align-items: center; justify-content: space-between; margin-bottom: 1.25rem; }

h1 { margin: 0; font-size: 2rem; font-weight: 500; line-height: 1.1; }
h1 em { color: var(--ink); }
h2 { margin: 0; font-size: 1.35rem; font-weight: 500; }
section > hgroup { display: flex; flex-flow: row wrap; gap: 0 1rem; align-items: baseline; margin-bottom: 0.6rem; }
hgroup p { margin: 0.15rem 0 0; color: var(--muted-foreground); }

main { display: grid; grid-template-columns: 17rem minmax(0, 1fr); gap: 1.25rem 2.25rem; align-items: start; }
main > * { grid-column: 2; }
main > aside { grid-column: 1; grid-row: 1 / span 3; }

/* A printout is the construction sheet alone. */
@page { size: landscape; margin: 8mm; }

@media print {
  html, body, .page { padding: 0; background: none; }
  main { display: block; }
  .page > header, main > :not(#takeaway) { display: none; }
}
