#!/usr/bin/env node
// Checks that the page fits its window, whatever the browser's font and scroll bar.
import assert from "node:assert/strict";
import { check } from "./support/chromium.mjs";

// This runs in the page, and lists whatever doesn't fit.
function misfits() {
  const { clientWidth, scrollWidth } = document.documentElement;
  const faults = scrollWidth > clientWidth ? [`the page is ${scrollWidth} wide`] : [];
  for (const control of document.querySelectorAll(".masthead :is(a, button)")) {
    const { left, right } = control.getBoundingClientRect();
    if (left < 0 || right > clientWidth) faults.push(`${control.ariaLabel ?? control.textContent} is out of sight`);
  }

  const slider = document.querySelector("input[type=range]")?.getBoundingClientRect();
  if (slider?.width < 100) faults.push(`the slider is ${Math.floor(slider.width)} long`);
  return faults;
}

async function expectToFit(tab, fonts, windows) {
  const faults = [];
  for (const font of fonts) {
    await tab.setFont(font);
    for (const [width, height, isPhone] of windows) {
      await tab.resize(width, height, isPhone);
      const found = await tab.run(misfits);
      if (found.length > 0) faults.push(`font ${font}, ${width} by ${height}: ${found.join(", ")}`);
    }
  }

  assert(faults.length === 0, faults.join("\n"));
}

const opening = address => async tab => {
  await tab.visit(address);
  await expectToFit(tab, [20, 24], [[1440, 900], [1280, 800], [1024, 768], [360, 740], [320, 640]]);
  await expectToFit(tab, [16], [[320, 640], [320, 480], [390, 480]]);
};

await check({
  "January fits": opening("/?month=january"),
  "the maker fits": opening("/?maker"),
  "a made month fits": opening("/?first=1-ball&first=2-melon&diary=5-ball-lunch&made=january"),
});
