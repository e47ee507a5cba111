#!/usr/bin/env node
// Checks that the page fits its window, whatever the browser's font and scroll bar.
import assert from "node:assert/strict";
import { check } from "./support/chromium.mjs";

// This runs in the page, and lists whatever doesn't fit. The picture scales as a whole, so its
// words are left out.
function misfits() {
  const { clientWidth, scrollWidth } = document.documentElement;
  const faults = scrollWidth > clientWidth ? [`the page is ${scrollWidth} wide`] : [];
  const slider = document.querySelector("input[type=range]")?.getBoundingClientRect();
  if (slider?.width < 100) faults.push(`the slider is ${Math.floor(slider.width)} long`);

  const nameOf = element => `"${(element.ariaLabel ?? element.textContent).slice(0, 20)}"`;
  const isHidden = element => element && (getComputedStyle(element).clipPath !== "none" || isHidden(element.parentElement));
  for (const element of document.querySelectorAll("body *:not(svg, svg *, option, .sr-only, .sr-only *)")) {
    const { left, right, width } = element.getBoundingClientRect();
    if (width === 0 || isHidden(element)) continue;
    if (left < -0.5 || right > clientWidth + 0.5) faults.push(`${nameOf(element)} is out of sight`);

    // A field scrolls its own text, a medal hangs over its link, and the maker's marks bleed.
    const mayOverhang = element.matches("input, select, .strip, nav, nav a, .maker section, .opening");
    if (!mayOverhang && element.scrollWidth > element.clientWidth + 1 && element.clientWidth > 0) {
      faults.push(`${nameOf(element)} is too wide for its box`);
    }
  }

  return faults.slice(0, 4);
}

// This runs in the page too.
function wordSizes() {
  return [...document.querySelectorAll("body *:not(svg, svg *)")]
    .filter(element => [...element.childNodes].some(node => node.nodeValue?.trim()))
    .map(element => parseFloat(getComputedStyle(element).fontSize));
}

async function expectToFit(tab, fonts, windows) {
  const faults = [];
  for (const font of fonts) {
    await tab.setFont(font);
    for (const [width, height, isPhone] of windows) {
      await tab.resize(width, height, isPhone);
      const found = await tab.run(misfits);
      if (found.length > 0) faults.push(`font ${font}, ${width} by ${height}: ${found.join(", ")}`);
    }
  }

  assert(faults.length === 0, faults.join("\n"));
}

const opening = address => async tab => {
  await tab.visit(address);
  await expectToFit(tab, [20, 24], [[1440, 900], [1280, 800], [1024, 768], [360, 740], [320, 640]]);
  await expectToFit(tab, [16], [[320, 640], [320, 480], [390, 480]]);
};

// The widths include the least at which each layout is used with that font. From one font to the
// next, each changes between a phone and a desktop, and between having a dock and not.
async function expectAlwaysToFit(tab) {
  for (const font of [16, 19, 20, 23, 24]) {
    const widths = [320, 330 + font, 20 * font, 24 * font, 30 * font, 640, 40 * font, 1000, 63 * font, 1280, 80 * font];
    await expectToFit(tab, [font], widths.map((width, i) => [width, (i + font) % 2 ? 480 : 800, (i + font) % 3 === 0]));
  }
}

const things = ["1-trumpet", "2-piano", "3-cat", "4-boot", "5-cake", "6-ball"];
const diary = ["9-boot", "13-piano", "17-piano", "23-cake", "24-boot", "25-cat", "26-piano", "31-trumpet"];
const fullestMonth = "/?" + [
  ...things.map(each => `first=${each}`),
  ...diary.map(each => `diary=${each}-${"W".repeat(20)}`),
  "made=december",
].join("&");

// Each sets up a screen at its most crowded.
const screens = {
  async "a long list, with its hint, its medal and a double catch"(tab) {
    await tab.runOnLoad(() => localStorage.setItem("wins", '{"patterns":{"december":{"heights":[9,7,5,3,1]}}}'));
    await tab.saveDraft("december", [14, 13, 12, 11, 10, 14, 14]);
    await tab.visit("/?month=december");
    await tab.click(".hint button");
    await tab.click(".skip");
  },

  async "the fullest made month, won, with its hint"(tab) {
    await tab.visit(fullestMonth);
    await tab.write([10, 11, 9, 3, 3, 4, 2]);
    for (let i = 0; i < 7; i++) await tab.click(".hint button");
    await tab.click(".skip");
    await tab.until(() => document.querySelector(".verdict.won") !== null);
  },

  async "the year's last win"(tab) {
    const lists = "42 441 531 51 552 741 6312 7531 7841 61314 38531 97531".split(" ");
    const months = "january february march april may june july august september october november december".split(" ");
    const patterns = Object.fromEntries(months.map((month, i) => [month, { heights: [...lists[i]].map(Number) }]));
    await tab.runOnLoad(text => localStorage.setItem("wins", text), JSON.stringify({ patterns }));
    await tab.saveDraft("december", patterns.december.heights);
    await tab.visit("/?month=december");
    await tab.click(".skip");
    await tab.until(() => document.querySelector(".year-end") !== null);
  },

  async "the maker at its fullest"(tab) {
    await tab.visit(fullestMonth);
    await tab.click("button", "Change this month");
    await tab.until(() => document.querySelector(".ruling.good") !== null);
  },

  async "the help"(tab) {
    await tab.visit("/");
    await tab.click("button", "How to play");
  },

  async "the lucky dip's menu"(tab) {
    await tab.visit("/?dip=fiendish&ticket=99999");
    await tab.click("button", "Lucky dip");
  },

  async "a bad address"(tab) { await tab.visit("/?dip=gentle"); },
};

const everyScreen = Object.entries(screens).map(([name, open]) => [
  `${name} fits with any font, in any window`,
  async tab => { await open(tab); await expectAlwaysToFit(tab); },
]);

const growing = address => async tab => {
  await tab.visit(address);
  for (const width of [320, 700, 1024, 1440]) {
    await tab.setFont(16);
    await tab.resize(width, 800);
    const usual = await tab.run(wordSizes);
    await tab.setFont(24);
    await tab.settle();
    const growth = (await tab.run(wordSizes)).map((size, i) => (size / usual[i]).toFixed(2));
    assert.deepEqual([...new Set(growth)], ["1.50"]);
  }
};

await check({
  ...Object.fromEntries(everyScreen),
  "a game's words all grow with the font": growing("/?month=january"),
  "the maker's words all grow with the font": growing("/?maker"),
  "January fits": opening("/?month=january"),
  "the maker fits": opening("/?maker"),
  "a made month fits": opening("/?first=1-ball&first=2-melon&diary=5-ball-lunch&made=january"),
});
