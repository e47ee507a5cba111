#!/usr/bin/env node
// Listens to what the page sends to the speaker.
import assert from "node:assert/strict";
import { check, sleep } from "./support/chromium.mjs";

// This runs in the page. It keeps the pitch of each note that has finished, and the signal's peak.
function listen() {
  window.heard = { pitches: [], peak: 0 };
  window.AudioContext = class extends AudioContext {
    constructor() {
      super();
      window.audio = this;
      this.meter = new AnalyserNode(this, { fftSize: 16384 });
      const samples = new Float32Array(this.meter.fftSize);
      setInterval(() => {
        this.meter.getFloatTimeDomainData(samples);
        heard.peak = Math.max(heard.peak, ...samples.map(Math.abs));
      }, 50);
    }
  };

  const connect = AudioNode.prototype.connect;
  AudioNode.prototype.connect = function (to) {
    if (to === audio.destination) connect.call(this, audio.meter);
    if (this instanceof OscillatorNode) this.onended = () => heard.pitches.push(Math.round(this.frequency.value));
    return connect.call(this, to);
  };
}

async function openPhone(tab) {
  await tab.send("Page.addScriptToEvaluateOnNewDocument", { source: `(${listen})()` });
  await tab.resize(390, 844, true);
  await tab.visit("/?month=january");
}

// A finger that only slides doesn't allow sound, as a tap does.
async function slideTo(tab, date) {
  const { x, y, width, height } = await tab.box("input[type=range]");
  const point = day => ({ x: x + 8 + ((width - 16) * day) / 31, y: y + height / 2 });
  await tab.touch("touchStart", point(0));
  for (let day = 1; day <= date; day++) await tab.touch("touchMove", point(day));
  await tab.touch("touchEnd");
  await tab.until(day => document.querySelector("input").value == day, date);
}

// With the list 3, January's days take these in turn.
const notes = [523, 392, 659];

// One note peaks at 0.09, and the tail of the one before adds to that. Two together reach 0.18.
const oneNote = 0.15;

async function expectOneNoteADay(tab, firstDate) {
  await tab.tap("#play");
  await tab.until(() => heard.pitches.length >= 4);
  const { pitches, peak } = await tab.run(() => heard);
  assert(0.05 < peak && peak < oneNote, `the peak is ${peak}`);
  assert.deepEqual(pitches.slice(0, 4), [0, 1, 2, 3].map(i => notes[(firstDate - 1 + i) % 3]));
}

await check({
  async "starting the month gives one note a day, from the 1st"(tab) {
    await openPhone(tab);
    await expectOneNoteADay(tab, 1);
  },

  async "after a silent slide to the 31st, watching again sounds just the same"(tab) {
    await openPhone(tab);
    await slideTo(tab, 31);
    await sleep(1000);
    await expectOneNoteADay(tab, 1);
  },

  async "after a silent slide to the 18th, carrying on begins with the 19th's note"(tab) {
    await openPhone(tab);
    await slideTo(tab, 18);
    await expectOneNoteADay(tab, 19);
  },
});
