.sheet { overflow: hidden; border-radius: 4px; box-shadow: 0 1px 3px rgb(60 40 10 / 0.15), 0 12px 32px rgb(60 40 10 / 0.12); }

.offers { display: grid; grid-template-columns: repeat(auto-fit, minmax(14rem, 1fr)); gap: 1.25rem; margin-bottom: 1.75rem; }
.sample { display: grid; place-items: center; height: 15rem; border-radius: 14px; background: white; }
.sample > div { width: 13rem; }

footer { display: flex; flex-wrap: wrap; gap: 0 0.35rem; align-items: center; margin-top: 0.7rem; }
h3 { flex: 1; margin: 0; font: 500 1.15rem var(--font-heading); white-space: nowrap; }
footer p { width: 100%; margin: 0; font-size: 0.8rem; color: var(--muted-foreground); }

@media print {
  hgroup, .offers, footer { display: none; }
  .sheet { width: min(100%, 138vh); margin-inline: auto; box-shadow: none; }
  .sheet :global(button) { display: none; }
}
