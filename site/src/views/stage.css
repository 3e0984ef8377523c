.stage { display: grid; grid-template-columns: 1fr 1fr; overflow: hidden; border-radius: 14px; }

figure {
  container-type: inline-size;
  position: relative;
  display: grid;
  grid-template: 1fr auto / minmax(0, 1fr);
  gap: 0;
  min-width: 0;
  margin: 0;
}

figure > div { position: relative; }

/* The mark gives up room to a notice, so that the toggles below a phone's stage don't jump. */
#mark > :global(svg) { position: absolute; inset: 0; width: 100%; height: 100%; }

figcaption {
  position: absolute;
  inset: 1.1rem auto auto 1.1rem;
  margin: 0;
  font: var(--caption);
  letter-spacing: 0.12em;
  text-transform: uppercase;
  color: inherit;
}

.solid {
  background: color-mix(in srgb, var(--ink) 13%, white);
  color: color-mix(in srgb, var(--ink) 60%, black);
}

.drawing { --ring: #f3efe6; background: #15202f; color: #b4bfcf; }

/* The button and the counts have rows of their own, which reach only into the drawing's margin. */
#construction { display: grid; overflow: hidden; }
#construction > svg { margin-block: -4%; overflow: visible; }
#construction .note { overflow: hidden; text-overflow: ellipsis; white-space: nowrap; }

.note { margin: 0 0.5rem 0.4rem; font-size: 0.75rem; text-align: center; }
#mark .note { position: absolute; inset: auto 0 0; }

.left-out {
  margin: 0 0.4rem 0.3rem;
  font-size: clamp(0.65rem, 4cqi, 0.8rem);
  line-height: 1.15;
  text-align: center;
}

.left-out:empty { margin: 0; }

.strip {
  display: flex;
  gap: 0.2rem;
  align-items: center;
  justify-content: center;
  height: 4.75rem;
  padding: 0 0.75rem;
  border-top: 1px solid color-mix(in srgb, currentColor 18%, transparent);
}

.radii button {
  display: grid;
  flex: 0 1 4rem;
  gap: 0;
  justify-content: center;
  justify-items: center;
  min-width: 0;
  padding: 0.35rem 0;
  border: 1px solid transparent;
  border-radius: 8px;
  line-height: 1.25;
}

.radii button:hover { background: rgb(255 255 255 / 0.08); }
.radii button[aria-pressed="true"] { border-color: currentColor; background: none; }
.radii b { font: 500 1.3rem/1.2 var(--font-heading); }
.radii small { font-size: 0.68rem; color: #b4bfcf; white-space: nowrap; }

.sizes { gap: 1.3rem; align-items: end; padding-bottom: 0.35rem; }
.strip > span { align-self: center; font-size: 0.8rem; }
.sizes div { flex: none; }

.sizes small {
  display: block;
  font-size: 0.68rem;
  line-height: 1.4;
  text-align: center;
  color: inherit;
}

.watch {
  z-index: 1;
  grid-row: 1;
  justify-self: end;
  display: flex;
  gap: 0.35rem;
  align-items: center;
  width: auto;
  margin: 0.55rem 0.6rem 0;
  padding: 0.25rem 0.6rem;
  border-radius: 8px;
  background: #263447;
  color: #f3efe6;
  font-size: 0.8rem;
}

.watch:hover { background: #34465e; }
.backdrop { transition: opacity 0.5s; }
.dimmed { opacity: 0.22; }

@container (width < 28rem) {
  .radii > span, .radii small { display: none; }
  .radii b { font-size: 1rem; }
  .sizes { gap: 0.7rem; }
}

@container (width < 18rem) {
  figcaption, .sizes > span, .drawing .note { display: none; }
  .strip { flex-wrap: wrap; align-content: center; padding-inline: 0.3rem; }
  .radii { gap: 0; }
  .radii button { flex-basis: 20%; min-height: 0; }
  .watch { margin: 0.2rem 0.2rem 0; gap: 0; min-height: 0; padding: 0.35rem; font-size: 0; }
  .watch :global(svg) { width: 1rem; height: 1rem; }
}

/* On an upright phone, the mark stays in view while the sliders scroll under it. */
@media screen and (width <= 54rem) and (orientation: portrait) {
  .stage { position: sticky; top: 0.4rem; z-index: 1; box-shadow: 0 0 0 0.4rem var(--paper); }

  /* The keyboard's focus has to stop below it. It's half the page's width high, plus its rows. */
  :global(aside :is(button, input)) { scroll-margin-top: calc(50vw + 9rem); }
}
