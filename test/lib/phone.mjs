// Drives the built page in Chromium's emulation of a phone. A page test waits for the page after
// each step, so only a script can touch it while it's busy.
import { spawn } from "node:child_process";
import { once } from "node:events";
import fs from "node:fs";
import http from "node:http";
import os from "node:os";
import path from "node:path";
import { setTimeout as sleep } from "node:timers/promises";

export { sleep };

const moveInterval = 16;
const contentTypes = { ".css": "text/css", ".html": "text/html", ".js": "text/javascript" };

// The points after `from` on a straight line.
export function towards([fromX, fromY], [toX, toY], steps = 8) {
  return Array.from({ length: steps }, (_, i) => [
    fromX + ((toX - fromX) * (i + 1)) / steps,
    fromY + ((toY - fromY) * (i + 1)) / steps,
  ]);
}

// A path that goes straight from each of these corners to the next.
export function through(...corners) {
  return [corners[0], ...corners.slice(1).flatMap((to, i) => towards(corners[i], to))];
}

// Runs each test in turn, in one browser, and sets the exit code.
export async function runTests(tests) {
  const server = await serve(process.env.SITE);
  const profile = fs.mkdtempSync(path.join(os.tmpdir(), "phone-"));
  const flags = ["--headless", "--remote-debugging-pipe", `--user-data-dir=${profile}`];
  if (process.env.STET_NO_BROWSER_SANDBOX === "1") flags.push("--no-sandbox"); // As stet's tests do.
  const chromium = spawn(process.env.CHROME_PATH ?? process.env.CHROME ?? "chromium", flags, {
    stdio: ["ignore", "ignore", "ignore", "pipe", "pipe"],
    timeout: 300_000,
  });
  const closed = once(chromium, "close");
  const phone = new Phone(chromium, `http://127.0.0.1:${server.address().port}/`);
  try {
    await phone.start();
    for (const [name, test] of Object.entries(tests)) {
      await test(phone).catch(error => {
        console.error(`failed: ${name}\n${error.message}`);
        process.exitCode = 1;
      });
    }
  } finally {
    server.close();
    chromium.stdio[3].end();
    await closed;
    fs.rmSync(profile, { recursive: true, force: true, maxRetries: 5 });
  }
}

async function serve(site) {
  const server = http.createServer((request, response) => {
    const file = path.join(site, request.url === "/" ? "index.html" : request.url);
    if (!fs.existsSync(file)) return response.writeHead(404).end();
    response.setHeader("content-type", contentTypes[path.extname(file)] ?? "");
    response.end(fs.readFileSync(file));
  });
  await once(server.listen(0, "127.0.0.1").unref(), "listening");
  return server;
}

class Phone {
  // These are kept under a command's number, or an event's name.
  #waiting = new Map();
  #lastCommand = 0;
  #session;

  constructor(chromium, address) {
    this.chromium = chromium;
    this.address = address;
    let unread = "";
    chromium.stdio[4].setEncoding("utf8").on("data", text => {
      const messages = (unread + text).split("\0");
      unread = messages.pop();
      for (const message of messages.map(json => JSON.parse(json))) {
        this.#waiting.get(message.id ?? message.method)?.(message);
      }
    });
  }

  #hear(key) {
    return new Promise(resolve => this.#waiting.set(key, resolve));
  }

  async send(method, params = {}) {
    const id = ++this.#lastCommand;
    this.chromium.stdio[3].write(`${JSON.stringify({ id, method, params, sessionId: this.#session })}\0`);
    const { result, error } = await this.#hear(id);
    if (error) throw new Error(`${method}: ${error.message}`);
    return result;
  }

  // Calls a function in the page.
  async run(code, ...values) {
    const { result, exceptionDetails } = await this.send("Runtime.evaluate", {
      expression: `(${code})(...${JSON.stringify(values)})`,
      awaitPromise: true,
      returnByValue: true,
    });
    if (exceptionDetails) throw new Error(exceptionDetails.exception.description);
    return result.value;
  }

  async start() {
    const { targetId } = await this.send("Target.createTarget", { url: "about:blank" });
    this.#session = (await this.send("Target.attachToTarget", { targetId, flatten: true })).sessionId;
    await this.send("Page.enable");
    await this.send("Runtime.enable");
    await this.send("Emulation.setTouchEmulationEnabled", { enabled: true, maxTouchPoints: 5 });
    await this.send("Emulation.setDeviceMetricsOverride", {
      width: 390,
      height: 800,
      deviceScaleFactor: 1,
      mobile: true,
    });
  }

  async load() {
    await Promise.all([this.#hear("Page.loadEventFired"), this.send("Page.navigate", { url: this.address })]);
    await this.run(async () => {
      while (!document.querySelector("#page")) await new Promise(requestAnimationFrame);
    });
  }

  // Lays out the passage this many times over, with no marks, and presses these buttons.
  async open(repeats, ...tools) {
    await this.load();
    await this.press("New page");
    await this.run(text => {
      const field = document.querySelector("dialog textarea");
      field.value = text;
      field.dispatchEvent(new Event("input", { bubbles: true }));
    }, "one two three four five six seven eight nine ten ".repeat(repeats));
    for (const label of ["Lay it out", ...tools]) await this.press(label);
  }

  press(label) {
    return this.run(async label => {
      const buttons = [...document.querySelectorAll("button")];
      buttons.find(button => (button.ariaLabel ?? button.textContent.trim()) === label).click();
      for (let frame = 0; frame < 2; frame++) await new Promise(requestAnimationFrame);
    }, label);
  }

  // The middle of the first letter of this text, where it's first in sight.
  pointOf(text) {
    return this.run(text => {
      const letters = [...document.querySelectorAll(".letters text")];
      const { top } = document.querySelector("#blotter").getBoundingClientRect();
      const { x, y, width, height } = letters
        .filter((_, at) => [...text].every((glyph, i) => letters[at + i]?.textContent === glyph))
        .map(letter => letter.getBoundingClientRect())
        .find(box => box.top > top);
      return [x + width / 2, y + height / 2];
    }, text);
  }

  async scrollTo(top) {
    await this.run(top => document.querySelector("#blotter").scrollTo({ top }), top);
    await this.settle();
  }

  // Waits until the page has been still for longer than it asks of a touch.
  settle() {
    return this.run(async () => {
      const place = () => document.querySelector("#blotter").scrollTop + visualViewport.offsetTop;
      for (let stillFrames = 0; stillFrames < 25; ) {
        const before = place();
        await new Promise(requestAnimationFrame);
        stillFrames = place() === before ? stillFrames + 1 : 0;
      }
    });
  }

  // Returns as soon as the page has stopped answering.
  async keepBusy(milliseconds) {
    const begun = this.#hear("Runtime.consoleAPICalled");
    this.run(milliseconds => {
      console.debug("busy");
      for (const end = performance.now() + milliseconds; performance.now() < end; );
    }, milliseconds);
    await begun;
  }

  // Like a real finger, this doesn't wait for the page to answer. It gives the answers to wait for.
  async slide(points, start = Date.now()) {
    const answers = [];
    for (const [i, point] of [...points, null].entries()) {
      const time = start + i * moveInterval;
      await sleep(Math.max(0, time - Date.now()));
      answers.push(
        this.send("Input.dispatchTouchEvent", {
          type: i === 0 ? "touchStart" : point ? "touchMove" : "touchEnd",
          touchPoints: point ? [{ x: point[0], y: point[1] }] : [],
          timestamp: time / 1000,
        }),
      );
    }
    return answers;
  }

  // One touch from landing to lifting, and any glide after it.
  async touch(points, isBusy = false) {
    if (isBusy) await this.keepBusy(300);
    await Promise.all(await this.slide(points));
    await this.settle();
  }

  // The same for a "mouse" or a "pen".
  async drag(pointerType, points, isBusy) {
    if (isBusy) await this.keepBusy(300);
    const report = (type, [x, y]) =>
      this.send("Input.dispatchMouseEvent", { type, x, y, pointerType, button: "left", clickCount: 1 });
    await Promise.all([
      report("mousePressed", points[0]),
      ...points.slice(1).map(point => report("mouseMoved", point)),
      report("mouseReleased", points.at(-1)),
    ]);
    await this.settle();
  }

  saved() {
    return this.run(() => localStorage.getItem("shelf"));
  }

  scrollTop() {
    return this.run(() => document.querySelector("#blotter").scrollTop);
  }

  // What the page shows of her work.
  work() {
    return this.run(() => ({
      kept: [...document.querySelectorAll(".letters .kept")].map(letter => letter.textContent).join(""),
      erased: document.querySelectorAll(".letters .erased").length,
      canUndo: !document.querySelector("[aria-label=Undo]").disabled,
    }));
  }

  async poem() {
    await this.press("Poem");
    return this.run(() => document.querySelector(".poem")?.textContent.trim() ?? "");
  }
}

export const untouched = { kept: "", erased: 0, canUndo: false };
