#!/usr/bin/env node
// A browser whose graphics restart wipes each canvas and resets its pen, and then tells the page.
// The picture has to come back.
import assert from "node:assert/strict";
import { withTab } from "./lib/chromium.mjs";

function wipe(selector) {
  for (const canvas of document.querySelectorAll(selector)) {
    canvas.dispatchEvent(new Event("contextlost"));
    canvas.getContext("2d").reset();
    canvas.dispatchEvent(new Event("contextrestored"));
  }
}

function isCorePainted() {
  const canvas = document.querySelector("canvas.rock");
  const pixel = canvas.getContext("2d").getImageData(canvas.width / 2, canvas.height / 2, 1, 1);
  return pixel.data[3] === 255;
}

await withTab(async tab => {
  await tab.visit("/");
  assert(await tab.run(isCorePainted), "The planet was never painted.");
  await tab.run(wipe, "canvas");
  await tab.waitForFrames();
  assert(await tab.run(isCorePainted), "The planet didn't come back.");
});
