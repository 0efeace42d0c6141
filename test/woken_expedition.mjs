#!/usr/bin/env node
// A page that's woken by Back has slept through whatever was played since. It has to show that play,
// and its own dig mustn't go on.
import assert from "node:assert/strict";
import fs from "node:fs";
import { withTab } from "./lib/chromium.mjs";

const texts = selector => [...document.querySelectorAll(selector)].map(found => found.textContent);

function setDials(readings) {
  for (const [id, reading] of Object.entries(readings)) {
    const slider = document.getElementById(id);
    slider.value = reading;
    slider.dispatchEvent(new Event("input", { bubbles: true }));
  }
}

await withTab(async tab => {
  await tab.visit("/?expedition=9");
  await tab.run(() => addEventListener("pageshow", event => window.wasWoken = event.persisted));
  await tab.click("Turn the sound off");
  await tab.run(setDials, { stand: 330, angle: -70, strength: 40 });
  await tab.click("Throw the drop");

  await tab.visit("/?expedition=9&again");
  await tab.run(setDials, { stand: 190, angle: 20, strength: 0, size: 1000 });
  await tab.click("Throw the drop");
  await tab.back();

  assert.deepEqual(
    await tab.run(texts, ".purse .coins, .treasures li:last-child .remark, #go"),
    ["180 coins", "Sold", "Aim again"],
  );
  if (!await tab.run(() => window.wasWoken)) {
    fs.writeFileSync(process.env.SKIP_FILE, "This Chromium loaded the page again, and didn't wake it.");
  }
});
