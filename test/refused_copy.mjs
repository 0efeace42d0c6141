#!/usr/bin/env node
// If the browser won't copy a link, or has no clipboard, the page shows the link instead.
import assert from "node:assert/strict";
import { withTab } from "./lib/chromium.mjs";

function refuseToCopy(hasClipboard) {
  const writeText = () => Promise.reject(new DOMException("No.", "NotAllowedError"));
  Object.defineProperty(navigator, "clipboard", { value: hasClipboard ? { writeText } : undefined });
  document.execCommand = () => false;
}

await withTab(async tab => {
  for (const hasClipboard of [true, false]) {
    await tab.visit("/?planet=3&throw=10_-20_30");
    await tab.run(refuseToCopy, hasClipboard);
    await tab.click("Increase strength");
    await tab.click("Copy a link");

    const text = await tab.run(() => document.body.innerText);
    const link = `${tab.origin}/?planet=3&throw=10_-20_31`;
    assert(text.includes(`This browser wouldn't copy it. The link is ${link}`), text);
    assert(!text.includes("Copied"), text);
  }
});
