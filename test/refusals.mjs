#!/usr/bin/env node
// A browser may refuse to copy a link or to make a picture, which it doesn't do in a page test.
// The page then says so, and the other ways to take a design away still work.
import assert from "node:assert/strict";
import { withTab } from "./support/chromium.mjs";

await withTab("/", async (tab) => {
  await tab.run(refuseToCopy);
  await tab.run(press, "Copy link");
  const refusal = "This browser wouldn't copy it. The link is in the address bar.";
  assert.ok(await tab.run(comesToSay, refusal), "the refusal isn't shown");
  assert.ok(!(await tab.run(() => document.body.innerText)).includes("The link is copied."));
});

for (const breakPictures of [giveNoCanvas, failToEncode]) {
  await withTab("/", async (tab) => {
    await tab.run(noteSavedFiles);
    await tab.run(breakPictures);
    await tab.run(press, "Download the mark as PNG");
    const apology = "This browser couldn't make a PNG. Try the SVG.";
    assert.ok(await tab.run(comesToSay, apology), `no apology after ${breakPictures.name}`);
    assert.deepEqual(await tab.run(() => savedFiles), []);

    await tab.run(press, "Download the mark as SVG");
    assert.deepEqual(await tab.run(() => savedFiles), ["flamingo-solid-mark.svg"]);
  });
}

// The rest run in the page.

function refuseToCopy() {
  navigator.clipboard.writeText = () => Promise.reject(new DOMException("", "NotAllowedError"));
}

function giveNoCanvas() {
  OffscreenCanvas.prototype.getContext = () => null;
}

function failToEncode() {
  OffscreenCanvas.prototype.convertToBlob = () =>
    Promise.reject(new DOMException("", "EncodingError"));
}

// A page saves a file by clicking a link to it. This notes the file's name, and writes nothing.
function noteSavedFiles() {
  window.savedFiles = [];
  HTMLAnchorElement.prototype.click = function () {
    savedFiles.push(this.download);
  };
}

function press(label) {
  const buttons = [...document.querySelectorAll("button")];
  buttons.find((it) => (it.ariaLabel ?? it.textContent) === label).click();
}

async function comesToSay(text) {
  const deadline = Date.now() + 30_000;
  while (!document.body.innerText.includes(text)) {
    if (Date.now() > deadline) return false;
    await new Promise((resolve) => setTimeout(resolve, 50));
  }
  return true;
}
