#!/usr/bin/env node
// Checks which of the mouse's buttons aims a throw.
import assert from "node:assert/strict";
import { check } from "./support/chromium.mjs";

// Drags from the 1st of January to the 5th. It gives the arcs that were aimed, and the list after.
async function dragWith(tab, button) {
  await tab.resize(1280, 800);
  await tab.visit("/?month=january");
  await tab.mouse("mousePressed", button, ".page[data-date='1']");
  await tab.mouse("mouseMoved", button, ".page[data-date='5']");
  const aimed = await tab.texts(".aim");
  await tab.mouse("mouseReleased", button, ".page[data-date='5']");
  return { aimed, list: await tab.heights() };
}

await check({
  async "a drag with the left button aims a throw"(tab) {
    assert.deepEqual(await dragWith(tab, "left"), { aimed: ["4"], list: [4] });
  },

  async "a drag with the right button draws no arc, and leaves the list alone"(tab) {
    assert.deepEqual(await dragWith(tab, "right"), { aimed: [], list: [3] });
  },
});
