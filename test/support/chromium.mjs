// Drives the built site in Chromium, for what a page test can't set or hear: the browser's font, a
// scroll bar that takes up room, the mouse's right button, and real audio.
import { spawn } from "node:child_process";
import { once } from "node:events";
import { mkdtemp, readFile, rm } from "node:fs/promises";
import { createServer } from "node:http";
import { tmpdir } from "node:os";
import { extname, join } from "node:path";
import { setTimeout as sleep } from "node:timers/promises";

export { sleep };

const types = { ".html": "text/html", ".js": "text/javascript", ".svg": "image/svg+xml" };

async function serveSite() {
  const server = createServer(async (request, response) => {
    const path = new URL(request.url, "http://site").pathname.replace(/^\/$/, "/index.html");
    const body = await readFile(join(process.env.SITE, path)).catch(() => null);
    response.writeHead(body ? 200 : 404, { "content-type": types[extname(path)] ?? "text/plain" });
    response.end(body);
  });
  await once(server.listen(0, "127.0.0.1"), "listening");
  return server;
}

// Returns a function that sends a command of the DevTools protocol, and waits for its result.
function connect(browser) {
  const waiting = new Map();
  let lastId = 0, unread = "";
  browser.stdio[4].setEncoding("utf8").on("data", text => {
    const messages = (unread + text).split("\0");
    unread = messages.pop();
    for (const message of messages.map(each => JSON.parse(each))) waiting.get(message.id)?.(message);
  });

  return async (method, params, sessionId) => {
    const id = ++lastId;
    browser.stdio[3].write(JSON.stringify({ id, method, params, sessionId }) + "\0");
    const reply = await new Promise(resolve => waiting.set(id, resolve));
    waiting.delete(id);
    if (reply.error) throw new Error(`${method}: ${reply.error.message}`);
    return reply.result;
  };
}

class Tab {
  constructor(send, origin) { Object.assign(this, { send, origin }); }

  // Calls a function in the page. That doesn't count as a gesture, so it doesn't allow sound.
  async run(code, ...args) {
    const expression = `(${code})(...${JSON.stringify(args)})`;
    const reply = await this.send("Runtime.evaluate", { expression, awaitPromise: true, returnByValue: true });
    if (reply.exceptionDetails) throw new Error(reply.exceptionDetails.exception.description);
    return reply.result.value;
  }

  runOnLoad(code, ...args) {
    return this.send("Page.addScriptToEvaluateOnNewDocument", { source: `(${code})(...${JSON.stringify(args)})` });
  }

  saveDraft(id, heights) {
    const drafts = JSON.stringify({ patterns: { [id]: { heights } } });
    return this.runOnLoad(text => localStorage.setItem("drafts", text), drafts);
  }

  async until(condition, ...args) {
    const deadline = Date.now() + 20_000;
    while (!(await this.run(condition, ...args))) {
      if (Date.now() > deadline) throw new Error(`This never came true: ${condition}`);
      await sleep(20);
    }
  }

  settle() { return this.run(() => new Promise(done => requestAnimationFrame(() => requestAnimationFrame(done)))); }

  async visit(address) {
    await this.send("Page.navigate", { url: this.origin + address });
    await this.until(() => document.querySelector("main") !== null);
  }

  // A phone's scroll bar lies over the page, and a desktop's takes 15 pixels from it.
  async resize(width, height, isPhone = false) {
    await this.send("Emulation.setDeviceMetricsOverride", { width, height, deviceScaleFactor: 1, mobile: isPhone });
    await this.send("Emulation.setTouchEmulationEnabled", { enabled: isPhone });
    await this.settle();
  }

  setFont(pixels) { return this.send("Page.setFontSizes", { fontSizes: { standard: pixels } }); }

  texts(selector) { return this.run(each => [...document.querySelectorAll(each)].map(it => it.textContent), selector); }

  box(selector) { return this.run(each => document.querySelector(each).getBoundingClientRect().toJSON(), selector); }

  // Clicks the first match that has this text, without a gesture.
  click(selector, text = "") {
    return this.run((selector, text) => {
      [...document.querySelectorAll(selector)].find(each => each.textContent.includes(text)).click();
    }, selector, text);
  }

  async heights() { return (await this.texts(".tile .height")).map(Number); }

  // Writes a list with the buttons alone. It can't be shorter than the one that's there.
  async write(wanted) {
    for (const [place, height] of wanted.entries()) {
      if (place === (await this.heights()).length) await this.click("[aria-label='Add a throw']");
      const change = height - (await this.heights())[place];
      const button = `[aria-label='${change > 0 ? "Raise" : "Lower"} throw ${place + 1}']`;
      for (let i = 0; i < Math.abs(change); i++) await this.click(button);
    }
  }

  // Moves the slider to each date in turn, without a gesture.
  setDays(...dates) {
    return this.run(dates => {
      const slider = document.querySelector("input[type=range]");
      for (const date of dates) {
        slider.value = date;
        for (const name of ["input", "change"]) slider.dispatchEvent(new Event(name, { bubbles: true }));
      }
    }, dates);
  }

  async middleOf(selector) {
    const { x, y, width, height } = await this.box(selector);
    return { x: x + width / 2, y: y + height / 2 };
  }

  async mouse(type, button, selector) {
    await this.send("Input.dispatchMouseEvent", { type, button, clickCount: 1, ...(await this.middleOf(selector)) });
    await this.settle();
  }

  touch(type, ...touchPoints) { return this.send("Input.dispatchTouchEvent", { type, touchPoints }); }

  async tap(selector) {
    await this.touch("touchStart", await this.middleOf(selector));
    await this.touch("touchEnd");
  }
}

// Runs each check in a fresh browser context, and fails the script if any of them throws.
export async function check(checks) {
  const server = await serveSite();
  const profile = await mkdtemp(join(tmpdir(), "juggler-"));
  const browser = spawn(
    process.env.CHROME_PATH || process.env.CHROME || "chromium",
    ["--headless", "--no-sandbox", "--mute-audio", "--remote-debugging-pipe", `--user-data-dir=${profile}`],
    { stdio: ["ignore", "ignore", "ignore", "pipe", "pipe"] },
  );
  const send = connect(browser);
  setTimeout(() => { console.error("The checks never finished."); process.exit(1); }, 180_000).unref();

  for (const [title, steps] of Object.entries(checks)) {
    const { browserContextId } = await send("Target.createBrowserContext");
    const { targetId } = await send("Target.createTarget", { url: "about:blank", browserContextId });
    const { sessionId } = await send("Target.attachToTarget", { targetId, flatten: true });
    const tab = new Tab((method, params) => send(method, params, sessionId), `http://127.0.0.1:${server.address().port}`);
    try {
      await tab.send("Page.enable");
      await steps(tab);
      console.log(`ok: ${title}`);
    } catch (error) {
      console.error(`failed: ${title}\n${error.message}`);
      process.exitCode = 1;
    }
    await send("Target.disposeBrowserContext", { browserContextId });
  }

  send("Browser.close");
  await once(browser, "exit");
  server.close();
  await rm(profile, { recursive: true, force: true, maxRetries: 10 });
}
