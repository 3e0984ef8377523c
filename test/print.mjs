#!/usr/bin/env node
// Print starts the browser's printing, and the printout is one page, on its side.
import assert from "node:assert/strict";
import { withTab } from "./support/chromium.mjs";

const inches = { A4: [8.27, 11.69], Letter: [8.5, 11] };
const everything = "back-drop,eye,flipper,front-drop,left-lobe,right-lobe,smile";

await withTab("/?animal=hare&radii=9", checkPrinting);
await withTab(`/?animal=whale&keep=${everything}`, checkPrinting);
await withTab("/?animal=hare&a=20&b=-20&c=20&plump=20&radii=9&ball=yes", checkPrinting);

async function checkPrinting(tab) {
  for (const [paper, [paperWidth, paperHeight]] of Object.entries(inches)) {
    const settings = { paperWidth, paperHeight, preferCSSPageSize: true };
    const pdf = atob((await tab.send("Page.printToPDF", settings)).data);
    const pages = [...pdf.matchAll(/\/MediaBox \[0 0 ([\d.]+) ([\d.]+)\]/g)];
    assert.equal(pages.length, 1, `pages of ${paper}`);
    assert.ok(Number(pages[0][1]) > Number(pages[0][2]), `${paper} is upright`);
  }

  // This comes last, since nothing closes the dialog.
  const hasStarted = await tab.run(() => new Promise((resolve) => {
    addEventListener("beforeprint", () => resolve(true));
    setTimeout(() => resolve(false), 30_000);
    document.querySelector("[aria-label='Print the sheet']").click();
  }));
  assert.ok(hasStarted, "Print did nothing");
}
