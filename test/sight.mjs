#!/usr/bin/env node
// Checks that the juggler's day is in sight with a larger font, which makes the dock taller.
import assert from "node:assert/strict";
import { check } from "./support/chromium.mjs";

// This runs in the page. It gives the pixels to spare above and below the day, whichever is less.
function roomToSpare() {
  const dock = document.querySelector(".dock").getBoundingClientRect();
  const bottom = dock.height > 0 ? dock.top : innerHeight;
  const date = document.querySelector(".today").dataset.date;
  const parts = [...document.querySelectorAll(`[data-date='${date}']:is(.page, .tag)`)];
  return Math.min(...parts.map(each => each.getBoundingClientRect()).flatMap(box => [box.top, bottom - box.bottom]));
}

// Six things come down on the 12th, which has a tag. No verdict is longer.
const things = ["1-ball", "2-umbrella", "3-trumpet", "4-teapot", "5-melon", "6-piano"];
const month = "/?" + things.map(each => `first=${each}`).join("&") + "&diary=12-piano-tea&made=may";

async function openTallestDock(tab) {
  await tab.visit(month);
  await tab.write([11, 10, 9, 8, 7, 6]);
  await tab.click(".hint button");
}

// Each window is the shortest that README.md allows for the font, with a dock.
const expectInSight = (font, height, widths) => async tab => {
  await tab.setFont(font);
  await openTallestDock(tab);
  const faults = [];
  for (const width of widths) {
    for (const isPhone of [false, true]) {
      await tab.resize(width, height, isPhone);
      for (const date of [1, 12]) {
        await tab.setDays(date);
        await tab.settle();
        await tab.settle();
        const room = await tab.run(roomToSpare);
        if (room < 0) faults.push(`${width} by ${height}: day ${date} is out by ${Math.ceil(-room)}`);
      }
    }
  }

  assert.match(await tab.run(() => document.querySelector(".report").textContent), /^Double catch.*12th/);
  assert(faults.length === 0, faults.join("\n"));
};

await check(Object.fromEntries([16, 17, 18, 20, 22, 24].map(font => [
  `with a font of ${font}, the day is in sight above the tallest dock`,
  expectInSight(font, Math.max(500, 30 * font), [320, 360, 20 * font - 1, 639, 640, 40 * font, 999].filter(width => width >= 320)),
])));
