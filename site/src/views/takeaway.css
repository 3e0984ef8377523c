.sheet {
  overflow: hidden;
  border-radius: 4px;
  box-shadow: 0 1px 3px rgb(60 40 10 / 0.15), 0 12px 32px rgb(60 40 10 / 0.12);
}

/* In their usual corner, the zoom buttons would cover the sheet's key. */
.sheet :global(:has(> button)) { inset-inline: 3.5% auto; bottom: 5%; }

/* On a small sheet they'd cover the ball, so there they have a row of their own under it. */
@media screen and (width < 70rem) {
  .sheet { padding-bottom: 2.75rem; }
  .sheet :global(:has(> button)) { bottom: -2.375rem; }
}

/* A dimmed zoom button dims its focus ring too, so that has to start dark. */
.sheet :global(button) { --ring: black; }

.offers {
  display: grid;
  grid-template-columns: repeat(auto-fit, minmax(14rem, 1fr));
  gap: 1.25rem;
  margin-bottom: 1.75rem;
}

.sample {
  display: grid;
  place-items: center;
  height: 15rem;
  border-radius: 14px;
  background: white;
}

.sample > div { width: 13rem; }

.browser-tab {
  display: flex;
  gap: 0.5rem;
  align-items: center;
  align-self: start;
  width: 12rem;
  margin: 0;
  padding: 0.5rem 0.75rem;
  border-radius: 10px 10px 0 0;
  background: #efebe4;
  font-size: 0.8rem;
}

.browser-tab svg { flex: none; width: 16px; height: 16px; }
.browser-tab span { flex: 1; overflow: hidden; text-overflow: ellipsis; white-space: nowrap; }

footer { display: flex; flex-wrap: wrap; gap: 0 0.35rem; align-items: center; margin-top: 0.7rem; }
h3 { flex: 1; margin: 0; font: 500 1.15rem var(--font-heading); white-space: nowrap; }
footer p { width: 100%; margin: 0; font-size: 0.8rem; color: var(--muted-foreground); }
footer .left-out { color: var(--ink); }

@media print {
  section > hgroup, .offers, footer { display: none; }
  .sheet { width: min(100%, 138vh); margin-inline: auto; box-shadow: none; }
  .sheet :global(button) { display: none; }

  /* The whole sheet is printed, even if it's zoomed in on the screen. */
  .sheet :global(div) {
    transform: none !important;
    scale: none !important;
    translate: none !important;
  }
}
