#!/usr/bin/env node
// A high-contrast theme replaces a page's backgrounds, but not the colors in its drawings. So each
// color to choose has to keep its own, and each drawing the one that it's meant to be seen on.
import assert from "node:assert/strict";
import { withTab } from "./support/chromium.mjs";

await withTab("/?ink=black", async (tab) => {
  const usual = await tab.run(backgrounds);
  assert.ok(usual.length > 7);
  for (const scheme of ["light", "dark"]) {
    const features = [
      { name: "forced-colors", value: "active" },
      { name: "prefers-color-scheme", value: scheme },
    ];
    await tab.send("Emulation.setEmulatedMedia", { features });
    assert.deepEqual(await tab.run(backgrounds), usual);
  }
});

// The sheet brings its own paper, and an animal's icon takes the color of its button's text.
function backgrounds() {
  const drawings = ".keep .picture, svg[role=img]:not(#sheet *, .animals *)";
  const shown = document.querySelectorAll(`.inks button, ${drawings}`);
  document.body.offsetHeight;
  for (const transition of document.getAnimations()) transition.finish();
  return [...shown].map((element) => {
    let behind = element;
    while (/^rgba\(.*, 0\)$/.test(getComputedStyle(behind).backgroundColor)) {
      behind = behind.parentElement;
    }
    return `${element.ariaLabel} on ${getComputedStyle(behind).backgroundColor}`;
  });
}
