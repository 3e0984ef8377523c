#!/usr/bin/env node
// After a flick the page glides on, which it doesn't do in a page test. A finger that lands on a
// slider to stop it changes nothing, and the next tap sets the slider as usual.
import assert from "node:assert/strict";
import { setTimeout as sleep } from "node:timers/promises";
import { withTab } from "./support/chromium.mjs";

await withTab("/", async (tab) => {
  const screen = { width: 390, height: 844, deviceScaleFactor: 1, mobile: true };
  await tab.send("Emulation.setDeviceMetricsOverride", screen);
  await tab.send("Emulation.setTouchEmulationEnabled", { enabled: true });
  await tab.run(stretchRadii);

  const touch = (type, touchPoints, timestamp) =>
    tab.send("Input.dispatchTouchEvent", { type, touchPoints, timestamp });
  const tap = async () => {
    await touch("touchStart", [{ x: 360, y: 800 }]);
    await tab.run(comeToRest);
    await touch("touchEnd", []);
    await sleep(200);
    return tab.run(radii);
  };

  // The events carry their own times, so the flick is as quick on a slow machine.
  const start = Date.now() / 1000;
  await touch("touchStart", [{ x: 5, y: 830 }], start);
  for (let i = 1; i <= 8; i++) {
    await touch("touchMove", [{ x: 5, y: 830 - 50 * i }], start + i / 125);
  }
  await touch("touchEnd", [], start + 8 / 125);
  await tab.run(() => new Promise((resolve) => addEventListener("scroll", () => resolve())));

  assert.deepEqual(await tap(), { thumb: "6", address: "6", canUndo: false });
  assert.deepEqual(await tap(), { thumb: "9", address: "9", canUndo: true });
});

// The rest run in the page.

// However far the page has glided, the finger then lands on this slider.
async function stretchRadii() {
  document.querySelector("[aria-label=Radii]").style.height = "20000px";
  for (let i = 0; i < 10; i++) await new Promise(requestAnimationFrame);
}

async function comeToRest() {
  let before;
  while (before !== scrollY) {
    before = scrollY;
    for (let i = 0; i < 10; i++) await new Promise(requestAnimationFrame);
  }
}

function radii() {
  return {
    thumb: document.querySelector("[aria-label=Radii]").value,
    address: new URLSearchParams(location.search).get("radii"),
    canUndo: !document.querySelector("[aria-label=Undo]").disabled,
  };
}
