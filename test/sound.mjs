#!/usr/bin/env node
// Listens to what the page sends to the speaker.
import assert from "node:assert/strict";
import { check, sleep } from "./support/chromium.mjs";

// This runs in the page. It keeps the pitch of each note that has finished, and the signal's peak.
function listen() {
  window.heard = { pitches: [], peak: 0 };
  window.AudioContext = class extends AudioContext {
    constructor() {
      super();
      window.audio = this;
      this.output = new GainNode(this);
      this.listenAfresh();
      const samples = new Float32Array(this.meter.fftSize);
      setInterval(() => {
        this.meter.getFloatTimeDomainData(samples);
        heard.peak = Math.max(heard.peak, ...samples.map(Math.abs));
      }, 50);
    }

    listenAfresh() {
      this.meter = new AnalyserNode(this, { fftSize: 16384 });
      this.output.connect(this.meter);
      heard.peak = 0;
    }

    // As in a phone call, the page can't get the audio back until `endInterruption` is called.
    interrupt() {
      this.interruption = new Promise(end => (this.endInterruption = end));
      return this.suspend();
    }

    async resume() {
      await this.interruption;
      return super.resume();
    }
  };

  const connect = AudioNode.prototype.connect;
  AudioNode.prototype.connect = function (to) {
    if (to === audio.destination) connect.call(this, audio.output);
    if (this instanceof OscillatorNode) this.onended = () => heard.pitches.push(Math.round(this.frequency.value));
    return connect.call(this, to);
  };
}

async function openPhone(tab, heights = [3]) {
  await tab.runOnLoad(listen);
  await tab.saveDraft("january", heights);
  await tab.resize(390, 844, true);
  await tab.visit("/?month=january");
}

// A finger that only slides doesn't allow sound, as a tap does.
async function slideTo(tab, date) {
  const { x, y, width, height } = await tab.box("input[type=range]");
  const point = day => ({ x: x + 8 + ((width - 16) * day) / 31, y: y + height / 2 });
  await tab.touch("touchStart", point(0));
  for (let day = 1; day <= date; day++) await tab.touch("touchMove", point(day));
  await tab.touch("touchEnd");
  await tab.until(day => document.querySelector("input").value == day, date);

  // A tap straight after a slide may only stop its fling.
  await sleep(1000);
}

// With the list 3, January's days take these in turn.
const notes = [523, 392, 659];

// One note peaks at 0.09, and the tail of the one before adds to that. Two together reach 0.18.
const oneNote = 0.15;

async function expectOneNoteADay(tab, firstDate) {
  await tab.tap("#play");
  await tab.until(() => heard.pitches.length >= 4);
  const { pitches, peak } = await tab.run(() => heard);
  assert(0.05 < peak && peak < oneNote, `the peak is ${peak}`);
  assert.deepEqual(pitches.slice(0, 4), [0, 1, 2, 3].map(i => notes[(firstDate - 1 + i) % 3]));
}

// This runs in the page, and isn't a gesture.
async function playForTwoDays() {
  document.querySelector("#play").click();
  while (document.querySelector("input").value < 3) await new Promise(requestAnimationFrame);
  document.querySelector("#play").click();
}

// Between them these call for every kind of note.
const sounds = {
  "a slide with empty hands and a chime": [[4], tab => tab.setDays(2, 3, 4, 5)],
  "a double catch": [[4, 3], tab => tab.setDays(5)],
  "a fanfare": [[4, 2], tab => tab.setDays(31)],
  "playing": [[3], tab => tab.run(playForTwoDays)],
};

async function startAudio(tab) {
  await tab.tap("h1");
  await tab.setDays(1);
  await tab.until(() => heard.peak > 0);
}

// Each takes the steps that make a sound, and leaves the audio stopped.
const stoppages = {
  async "before any tap"(_tab, makeSound) { await makeSound(); },

  async "during an interruption"(tab, makeSound) {
    await startAudio(tab);
    await tab.run(() => audio.interrupt());
    await makeSound();
  },

  async "cut off by an interruption"(tab, makeSound) {
    await startAudio(tab);
    await makeSound();
    await tab.run(() => audio.interrupt());
  },
};

async function expectNothingHeldBack(tab, heights, makeSound, stop) {
  await openPhone(tab, heights);
  await stop(tab, () => makeSound(tab));
  await sleep(400);
  assert.equal(await tab.run(() => audio.state), "suspended");

  await tab.tap("h1");
  await tab.run(() => { audio.listenAfresh(); audio.endInterruption?.(); return audio.resume(); });
  await sleep(500);
  assert.equal(await tab.run(() => heard.peak), 0, "something sounded after its time");

  // The next note that's due does sound.
  await tab.setDays(2);
  await tab.until(() => heard.peak > 0.05);
}

const everyStoppage = Object.entries(stoppages).flatMap(([when, stop]) =>
  Object.entries(sounds).map(([what, [heights, makeSound]]) => [
    `${what}, ${when}, never sounds later`,
    tab => expectNothingHeldBack(tab, heights, makeSound, stop),
  ]),
);

await check({
  ...Object.fromEntries(everyStoppage),

  async "starting the month gives one note a day, from the 1st"(tab) {
    await openPhone(tab);
    await expectOneNoteADay(tab, 1);
  },

  async "after a silent slide to the 31st, watching again sounds just the same"(tab) {
    await openPhone(tab);
    await slideTo(tab, 31);
    await expectOneNoteADay(tab, 1);
  },

  async "after a silent slide to the 18th, carrying on begins with the 19th's note"(tab) {
    await openPhone(tab);
    await slideTo(tab, 18);
    await expectOneNoteADay(tab, 19);
  },
});
