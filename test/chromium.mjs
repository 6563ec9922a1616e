// Drives the built site in Chromium, for what a page test can't do: restart the browser's graphics,
// turn on a high-contrast theme, or see how a button is drawn.
import { spawn } from "node:child_process";
import { once } from "node:events";
import { mkdtempSync, readFileSync, rmSync } from "node:fs";
import { createServer } from "node:http";
import { tmpdir } from "node:os";
import { extname, join } from "node:path";
import { setTimeout as sleep } from "node:timers/promises";
import * as inPage from "./in_page.mjs";

const types = { ".html": "text/html", ".js": "text/javascript", ".css": "text/css" };

const keyCodes = { Tab: 9, Enter: 13, Escape: 27, Space: 32, ArrowLeft: 37 };
const keyTexts = { Enter: "\r", Space: " " };

const lobs = [[4, 7.1], [-4, 7.3], [12, 7.3], [-12, 6], [20, 6], [6, 7.4], [2, 7.4], [0, 5]];

// The same save as `holding` in samples.tests, which a script can't import.
export function holding(thrown, goal = 7) {
  return {
    seed: 7,
    goal,
    tossed_rounds: 0,
    openings: [{ launch: { direction: 4, speed: 5.2, loft: 12, backspin: 0 } }],
    throws: lobs
      .slice(0, thrown)
      .map(([direction, speed]) => ({ direction, speed, loft: 58, backspin: 65 })),
  };
}

function serveSite() {
  return createServer((request, response) => {
    const path = new URL(request.url, "http://site").pathname.replace(/\/$/, "/index.html");
    try {
      const body = readFileSync(join(process.env.SITE, path));
      response.writeHead(200, { "content-type": types[extname(path)] ?? "text/plain" }).end(body);
    } catch {
      response.writeHead(404).end();
    }
  }).listen(0, "127.0.0.1");
}

// Gives a function that sends a DevTools command, and waits for its answer.
function connect(chromium) {
  const waiting = new Map();
  let unread = "", sent = 0;
  chromium.stdio[4].setEncoding("utf8").on("data", (chunk) => {
    const messages = (unread + chunk).split("\0");
    unread = messages.pop();
    for (const message of messages.map((text) => JSON.parse(text))) {
      waiting.get(message.id)?.(message);
    }
  });

  return async (method, params = {}, sessionId) => {
    const id = ++sent;
    chromium.stdio[3].write(JSON.stringify({ id, method, params, sessionId }) + "\0");
    const { result, error } = await new Promise((resolve) => waiting.set(id, resolve));
    if (error) throw new Error(`${method}: ${error.message}`);
    return result;
  };
}

class Tab {
  constructor(browser, session, address) {
    Object.assign(this, { browser, session, address });
  }

  send(method, params) {
    return this.browser(method, params, this.session);
  }

  // Runs a function in the page, along with those of in_page.mjs.
  async run(action, ...values) {
    const helpers = Object.values(inPage).join("\n");
    const expression = `(() => { ${helpers}; return (${action})(...${JSON.stringify(values)}); })()`;
    const { result, exceptionDetails } =
      await this.send("Runtime.evaluate", { expression, awaitPromise: true, returnByValue: true });
    if (exceptionDetails) throw new Error(result.description);
    return result.value;
  }

  async until(condition, ...values) {
    for (let tries = 0; tries < 600; tries++) {
      if (await this.run(condition, ...values)) return;
      await sleep(100);
    }

    throw new Error(`never came true: ${condition}`);
  }

  resize(width, height) {
    const size = { width, height, deviceScaleFactor: 1, mobile: false };
    return this.send("Emulation.setDeviceMetricsOverride", size);
  }

  setTouch(enabled) {
    return this.send("Emulation.setTouchEmulationEnabled", { enabled });
  }

  // Motion is always reduced, so that the camera stays where a picture of the page expects it.
  setMedia(wanted = {}) {
    const features = Object.entries({ "prefers-reduced-motion": "reduce", ...wanted });
    return this.send("Emulation.setEmulatedMedia", {
      features: features.map(([name, value]) => ({ name, value })),
    });
  }

  async load() {
    await this.run(() => void (window.isStale = true));
    await this.send("Page.navigate", { url: this.address });
    await this.until(() => !window.isStale && document.querySelector("#yard")?.width > 300);
  }

  async open(saved) {
    await this.run((text) => localStorage.setItem("match", text), JSON.stringify(saved));
    await this.load();
  }

  // This only runs the button's handler. The browser sees no input, and moves no focus.
  fakeClick(name) {
    return this.run((wanted) => buttonNamed(wanted).click(), name);
  }

  // The middle of the button that has this name, or of the element that has this id.
  middleOf(name) {
    return this.run((wanted) => {
      const target = document.getElementById(wanted) ?? buttonNamed(wanted);
      const { x, y, width, height } = target.getBoundingClientRect();
      return { x: x + width / 2, y: y + height / 2 };
    }, name);
  }

  // Unlike `fakeClick`, these send real input, which the browser goes by in ringing the focus.
  pointAt(place) {
    return this.send("Input.dispatchMouseEvent", { type: "mouseMoved", ...place });
  }

  async realClick(name) {
    const place = await this.middleOf(name);
    await this.pointAt(place);
    for (const type of ["mousePressed", "mouseReleased"]) {
      await this.send("Input.dispatchMouseEvent", { type, ...place, button: "left", clickCount: 1 });
    }
  }

  // A tap's click comes a little after the finger has lifted, so this waits for it.
  async tap(name) {
    const touchPoints = [await this.middleOf(name)];
    await this.run(() => {
      window.isClicked = false;
      addEventListener("click", () => (window.isClicked = true), { capture: true, once: true });
    });
    await this.send("Input.dispatchTouchEvent", { type: "touchStart", touchPoints });
    await this.send("Input.dispatchTouchEvent", { type: "touchEnd", touchPoints: [] });
    await this.until(() => window.isClicked);
  }

  async press(code, { shift = false } = {}) {
    const key = code === "Space" ? " " : code;
    const event = { code, key, windowsVirtualKeyCode: keyCodes[code], modifiers: shift ? 8 : 0 };
    await this.send("Input.dispatchKeyEvent", { type: "keyDown", ...event, text: keyTexts[code] });
    await this.send("Input.dispatchKeyEvent", { type: "keyUp", ...event });
  }

  // A PNG, in base64, of what the screen shows of an element, or of that share of it from the left.
  // Reading a canvas itself would take it off the GPU.
  async picture(selector, share = 1) {
    const box = await this.run(async (wanted) => {
      for (let i = 0; i < 2; i++) await new Promise(requestAnimationFrame);
      for (const animation of document.getAnimations()) animation.finish();
      return document.querySelector(wanted).getBoundingClientRect().toJSON();
    }, selector);

    // Only whole pixels inside the box are taken, since those along its edge mix in what's behind.
    const [x, y] = [Math.ceil(box.x), Math.ceil(box.y)];
    const width = Math.floor(box.x + box.width * share) - x;
    const clip = { x, y, width, height: Math.floor(box.bottom) - y, scale: 1 };
    return (await this.send("Page.captureScreenshot", { clip })).data;
  }
}

// Calls `steps` with a tab that has the page open. The browser goes when they end, or in five
// minutes.
export async function withTab(flags, steps) {
  const profile = mkdtempSync(join(tmpdir(), "boules-"));
  const server = serveSite();
  await once(server, "listening");
  const chromium = spawn(
    process.env.CHROME_PATH || "chromium",
    [
      "--headless",
      "--remote-debugging-pipe",
      `--user-data-dir=${profile}`,
      // Chromium's sandbox doesn't start for root.
      ...(process.getuid?.() === 0 ? ["--no-sandbox"] : []),
      ...flags,
    ],
    { stdio: ["ignore", "ignore", "pipe", "pipe", "pipe"], timeout: 300_000 },
  );
  chromium.stderr.resume();
  const exit = once(chromium, "close");
  const browser = connect(chromium);

  async function drive() {
    const { targetId } = await browser("Target.createTarget", { url: "about:blank" });
    const { sessionId } = await browser("Target.attachToTarget", { targetId, flatten: true });
    const tab = new Tab(browser, sessionId, `http://127.0.0.1:${server.address().port}/`);
    await tab.resize(960, 720);
    await tab.setMedia();
    await tab.load();
    await steps(tab);
  }

  try {
    await Promise.race([drive(), exit.then(() => Promise.reject(new Error("Chromium has gone")))]);
  } finally {
    server.close().closeAllConnections();
    // Chromium closes with its pipe. Its helpers share its stderr, so this waits for them too.
    chromium.stdio[3].end();
    await exit;
    rmSync(profile, { recursive: true, force: true, maxRetries: 10 });
  }
}
