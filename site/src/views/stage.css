.stage { display: grid; grid-template-columns: 1fr 1fr; overflow: hidden; border-radius: 14px; }

figure { position: relative; min-width: 0; margin: 0; }
figcaption { position: absolute; inset: 1rem auto auto 1.1rem; font: var(--caption); letter-spacing: 0.12em; text-transform: uppercase; color: inherit; }
.note { position: absolute; inset: auto 1rem 0.6rem; margin: 0; font-size: 0.8rem; text-align: center; }

#mark { background: color-mix(in srgb, var(--ink) 13%, white); }
