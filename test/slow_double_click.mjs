#!/usr/bin/env node
// A system can be set to count slow clicks as a double one. However long the second took to come,
// it has to leave the focus on the button that throws, or Space would press another.
import assert from "node:assert/strict";
import { setTimeout as sleep } from "node:timers/promises";
import { withTab } from "./lib/chromium.mjs";

function middleOfStop() {
  const stop = document.querySelector("#go + button");
  stop.scrollIntoView({ block: "nearest" });
  const { x, y, width, height } = stop.getBoundingClientRect();
  return { x: x + width / 2, y: y + height / 2 };
}

await withTab(async tab => {
  for (const pause of [700, 0]) {
    await tab.visit("/");
    await tab.click("Throw the drop");
    const spot = await tab.run(middleOfStop);
    await tab.clickAt(spot, 1);
    await sleep(pause);
    await tab.clickAt(spot, 2);
    assert.equal(await tab.run(() => document.activeElement.textContent), "Throw the drop");
  }
});
