#!/usr/bin/env node
// A browser may put the page to sleep as it's left, and wake it at Back instead of loading it again.
// It still has to be ready to aim.
import assert from "node:assert/strict";
import fs from "node:fs";
import { withTab } from "./lib/chromium.mjs";

const texts = selector => [...document.querySelectorAll(selector)].map(found => found.textContent);

await withTab(async tab => {
  await tab.visit("/?planet=8&throw=205_58_68");
  await tab.run(() => addEventListener("pageshow", event => window.wasWoken = event.persisted));
  await tab.click("Turn the sound off");
  await tab.click("Throw the drop");
  await tab.visit("/?planet=2");
  await tab.back();

  assert.deepEqual(
    await tab.run(texts, "h2, .reading, #go"),
    ["Onion", "205°", "58°", "68%", "12,000", "Throw the drop"],
  );
  if (!await tab.run(() => window.wasWoken)) {
    fs.writeFileSync(process.env.SKIP_FILE, "This Chromium loaded the page again, and didn't wake it.");
  }
});
