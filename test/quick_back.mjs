#!/usr/bin/env node
// A page may change its address only so often. However busily the player has been aiming, a visit
// to another planet has to be in the history at once, or Back would skip the one that they left.
import assert from "node:assert/strict";
import { withTab } from "./lib/chromium.mjs";

async function aimAndLeaveAndGoBack() {
  function set(id, reading) {
    const slider = document.getElementById(id);
    slider.value = reading;
    slider.dispatchEvent(new Event("input", { bubbles: true }));
  }

  for (let position = 1; position <= 120; position++) {
    await new Promise(resolve => setTimeout(resolve, 10));
    set("stand", position);
    set("size", 1000 + 500 * (position % 23));
  }

  document.querySelector("[aria-label^=Thirst]").click();
  history.back();
  await new Promise(resolve => addEventListener("popstate", resolve));
}

await withTab(async tab => {
  await tab.visit("/");
  await tab.click("Dumpling");
  await tab.run(aimAndLeaveAndGoBack);
  await tab.waitForFrames();
  assert.equal(await tab.run(() => location.search), "?planet=2&throw=120_45_50&size=3500");
  assert.equal(await tab.run(() => document.querySelector("h2").textContent), "Dumpling");
});
