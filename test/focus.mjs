#!/usr/bin/env node
// Wherever Tab goes, it can be seen there. Each control is pictured with the focus and without it,
// and enough pixels have to differ by a contrast of 3, which is what WCAG asks of a focus ring.
import assert from "node:assert/strict";
import { withTab } from "./support/chromium.mjs";

const fewestPixels = 30;
const shift = 8;
const unseen = [];

// Going backward on an upright screen brings each control down from under the sticky mark.
await walk("black", { width: 1280, height: 800, modifiers: 0 });
await walk("coral", { width: 800, height: 1000, modifiers: shift });
assert.deepEqual(unseen, []);

async function walk(ink, { width, height, modifiers }) {
  await withTab(`/?ink=${ink}`, async (tab) => {
    const screen = { width, height, deviceScaleFactor: 1, mobile: false };
    await tab.send("Emulation.setDeviceMetricsOverride", screen);
    await tab.send("Emulation.setFocusEmulationEnabled", { enabled: true });
    await tab.run(holdStill);

    let stops = 0;
    for (;;) {
      for (const type of ["keyDown", "keyUp"]) {
        const key = { type, key: "Tab", windowsVirtualKeyCode: 9, modifiers };
        await tab.send("Input.dispatchKeyEvent", key);
      }

      const control = await tab.run(newlyFocused);
      if (!control) break;
      const picture = () => tab.send("Page.captureScreenshot", { clip: control.clip });
      const focused = await picture();
      await tab.run(() => document.activeElement.blur());
      const count = await tab.run(contrastingPixels, focused.data, (await picture()).data);
      if (count < fewestPixels) unseen.push(`${control.name}, in ${ink} at ${width} pixels`);
      stops++;
    }

    assert.ok(stops > 40, `Tab stopped at only ${stops} controls`);
  });
}

// The rest run in the page.

// A tooltip or a caret would differ between the pictures too.
function holdStill() {
  const sheet = new CSSStyleSheet();
  sheet.replaceSync(`
    * { transition: none !important; scroll-behavior: auto !important; caret-color: transparent }
    .floating-panel { display: none !important }
  `);
  document.adoptedStyleSheets.push(sheet);
}

// Gives null once Tab has left the page, or come round again.
function newlyFocused() {
  const control = document.activeElement;
  window.visited ??= new Set([document.body]);
  if (visited.has(control)) return null;
  visited.add(control);

  const { x, y, width, height } = control.getBoundingClientRect();
  const corner = { x: x + scrollX - 8, y: y + scrollY - 8 };
  return {
    name: control.ariaLabel ?? control.closest("label, button").textContent,
    clip: { ...corner, width: width + 16, height: height + 16, scale: 1 },
  };
}

async function contrastingPixels(...pictures) {
  const [one, other] = await Promise.all(pictures.map(async (base64) => {
    const bytes = Uint8Array.from(atob(base64), (letter) => letter.charCodeAt(0));
    const image = await createImageBitmap(new Blob([bytes]));
    const pen = new OffscreenCanvas(image.width, image.height).getContext("2d");
    pen.drawImage(image, 0, 0);
    return pen.getImageData(0, 0, image.width, image.height).data;
  }));
  const linear = (byte) => (byte <= 10 ? byte / 3294.6 : ((byte / 255 + 0.055) / 1.055) ** 2.4);
  const light = (pixels, at) =>
    [0.2126, 0.7152, 0.0722].reduce((sum, share, i) => sum + share * linear(pixels[at + i]), 0.05);

  let count = 0;
  for (let at = 0; at < one.length; at += 4) {
    const ratio = light(one, at) / light(other, at);
    if (Math.max(ratio, 1 / ratio) >= 3) count++;
  }
  return count;
}
