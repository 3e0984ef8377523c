#!/usr/bin/env node
// After many quick changes the router holds the address back, which it doesn't do in a page test.
// A copied link still has the last change, and the address catches up.
import assert from "node:assert/strict";
import { withTab } from "./support/chromium.mjs";

await withTab("/", async (tab) => {
  const { held, copied, later } = await tab.run(async () => {
    const pause = (ms) => new Promise((resolve) => setTimeout(resolve, ms));
    const written = new Promise((resolve) => {
      navigator.clipboard.writeText = async (text) => resolve(text);
    });
    const name = document.querySelector("[aria-label=Name]");
    for (let i = 1; i <= 200; i++) {
      name.value = `Troop${i}`;
      name.dispatchEvent(new Event("input", { bubbles: true }));
      await pause(0);
    }

    const held = location.href;
    [...document.querySelectorAll("button")].find((it) => it.textContent === "Copy link").click();
    const copied = await written;
    while (location.href === held && held !== copied) await pause(50);
    return { held, copied, later: location.href };
  });

  assert.match(copied, /club=Troop200$/, `the address was then ${held}`);
  assert.equal(later, copied);
});
