#!/usr/bin/env node
// A browser whose graphics restart wipes each canvas and resets its pen, and then tells the page.
// Whichever canvases that happens to, and whenever, the game has to look as it would have anyway.
import assert from "node:assert/strict";
import { isDeepStrictEqual } from "node:util";
import { withTab } from "./lib/chromium.mjs";

// A tunnel that's painted all at once has a slightly softer edge than one that was built up.
const mostDifference = 8;

// Each move is the buttons that are pressed for it. The picture comes to rest after each.
const moves = [[], ["Hint"], ["Throw the drop", "Skip to the end"], ["Aim again"], ["Dumpling"]];

function wipe(indexes) {
  const canvases = document.querySelectorAll("canvas");
  for (const canvas of indexes.map(index => canvases[index])) {
    canvas.dispatchEvent(new Event("contextlost"));
    canvas.getContext("2d").reset();
    canvas.dispatchEvent(new Event("contextrestored"));
  }
}

// Each canvas on black, shrunk to a coarse grid of colors.
function thumbnails() {
  const blocks = 44;
  return [...document.querySelectorAll("canvas")].map(canvas => {
    const small = new OffscreenCanvas(blocks, blocks).getContext("2d");
    small.fillRect(0, 0, blocks, blocks);
    small.imageSmoothingQuality = "high";
    small.drawImage(canvas, 0, 0, blocks, blocks);
    return [...small.getImageData(0, 0, blocks, blocks).data];
  });
}

async function pictureAtRest(tab) {
  let before, picture;
  do {
    before = picture;
    await tab.waitForFrames();
    picture = await tab.run(thumbnails);
  } while (!isDeepStrictEqual(picture, before));
  return picture;
}

// Plays the moves, wiping some canvases at the start and after every press.
async function play(tab, wiped) {
  const pictures = [];
  await tab.visit("/");
  await tab.run(wipe, wiped);
  for (const move of moves) {
    for (const button of move) {
      await tab.click(button);
      await tab.run(wipe, wiped);
    }

    pictures.push(await pictureAtRest(tab));
  }

  return pictures;
}

await withTab(async tab => {
  const undisturbed = await play(tab, []);
  const canvases = [...undisturbed[0].keys()];
  assert(undisturbed.flat().every(thumbnail => new Set(thumbnail).size > 20), "A canvas is blank.");

  const faults = [];
  for (const wiped of [...canvases.map(canvas => [canvas]), canvases]) {
    for (const [move, picture] of (await play(tab, wiped)).entries()) {
      const expected = undisturbed[move].flat();
      const difference = Math.max(...picture.flat().map((shade, i) => Math.abs(shade - expected[i])));
      if (difference > mostDifference) faults.push(`canvases [${wiped}] after [${moves[move]}]`);
    }
  }

  assert(faults.length === 0, `The picture didn't come back: ${faults.join("; ")}`);
});
