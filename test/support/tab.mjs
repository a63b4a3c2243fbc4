// Opens the built site in Chromium, for what a page test can't do: set the browser's font size,
// see text that a style sheet draws, and press any of the mouse's buttons.
import { spawn } from "node:child_process";
import { once } from "node:events";
import fs from "node:fs";
import http from "node:http";
import os from "node:os";
import path from "node:path";
import { setTimeout as sleep } from "node:timers/promises";

const types = { ".html": "text/html", ".js": "text/javascript", ".css": "text/css" };

async function serve(site) {
  const server = http.createServer((request, response) => {
    const file = path.join(site, request.url === "/" ? "index.html" : request.url);
    if (!fs.existsSync(file)) return response.writeHead(404).end();
    response.writeHead(200, { "content-type": types[path.extname(file)] ?? "text/plain" });
    response.end(fs.readFileSync(file));
  });
  await once(server.listen(0, "127.0.0.1"), "listening");
  return server;
}

// Gives a function that sends a command of Chromium's debugging protocol, and waits for its answer.
function connect(chromium) {
  const waiting = new Map();
  let unread = "";
  chromium.stdio[4].setEncoding("utf8").on("data", (chunk) => {
    const messages = (unread + chunk).split("\0");
    unread = messages.pop();
    for (const message of messages.map((text) => JSON.parse(text))) waiting.get(message.id)?.(message);
  });

  return (method, params, sessionId) => new Promise((resolve, reject) => {
    const id = waiting.size + 1;
    waiting.set(id, ({ result, error }) => (error ? reject(Error(`${method}: ${error.message}`)) : resolve(result)));
    chromium.stdio[3].write(JSON.stringify({ id, method, params, sessionId }) + "\0");
  });
}

const softwareGpu = [
  "--enable-unsafe-webgpu", "--use-webgpu-adapter=swiftshader", "--enable-features=Vulkan", "--use-vulkan=swiftshader", "--use-angle=swiftshader",
];

// The page has a GPU, but nothing is drawn on it, since that takes seconds a frame in software.
const drawNothing = `for (const name of ["setPipeline", "draw", "drawIndexed"]) GPURenderPassEncoder.prototype[name] = () => {}`;

// Each frame counts as a quarter of a second, in which the camera gets where it's going.
const hurryFrames = `{
  const request = requestAnimationFrame;
  window.requestAnimationFrame = (draw) => request((time) => draw(time * 16));
}`;

class Tab {
  constructor(send) {
    this.send = send;
  }

  // Calls a function in the page.
  async run(code, ...values) {
    const expression = `(${code})(...${JSON.stringify(values)})`;
    const answer = await this.send("Runtime.evaluate", { expression, awaitPromise: true, returnByValue: true });
    if (answer.exceptionDetails) throw Error(answer.exceptionDetails.exception.description);
    return answer.result.value;
  }

  async waitFor(selector) {
    while (!(await this.run((selector) => document.querySelector(selector) !== null, selector))) await sleep(50);
  }

  async resize(width, height, font) {
    await this.send("Emulation.setDeviceMetricsOverride", { width, height, deviceScaleFactor: 1, mobile: false });
    await this.send("Page.setFontSizes", { fontSizes: { standard: font } });

    // The page gives the canvas its new size in the next frame that it draws.
    await this.run(async () => {
      const canvas = document.querySelector("canvas");
      do await new Promise(requestAnimationFrame);
      while (Math.abs(canvas.width - canvas.clientWidth) > 1 || Math.abs(canvas.height - canvas.clientHeight) > 1);
    });
  }

  frames(count) {
    return this.run(async (count) => {
      for (let frame = 0; frame < count; frame++) await new Promise(requestAnimationFrame);
    }, count);
  }

  // Gives a function from a place in meters to its pixel, while the whole house is in view. That's at
  // least 10.6 meters by 6.7, from 6.3 meters up, and three quarters of any spare height is above it.
  async wholeHouse() {
    const [picture] = await this.boxes("canvas");
    const scale = Math.min(picture.width / 10.6, picture.height / 6.7);
    const ground = picture.top + 6.3 * scale + 0.75 * (picture.height - 6.7 * scale);
    return (x, y) => ({ x: picture.left + picture.width / 2 + x * scale, y: ground - y * scale });
  }

  // Clicks a place in the picture with the mouse, which lands on whatever lies over it.
  async touch(x, y, button = "left") {
    await this.frames(3);
    const pixel = (await this.wholeHouse())(x, y);
    for (const type of ["mousePressed", "mouseReleased"]) {
      await this.send("Input.dispatchMouseEvent", { type, ...pixel, button, clickCount: 1 });
    }
  }

  // Starts over, and then fills these bays, leaves the others bare and opens every vent.
  async refit(bays) {
    await this.resize(1280, 760, 16);
    await this.press("House", "Start over", "Lift", "West", "Ridge", "East");
    for (const bay of [...bays, ...bays, ...bays]) await this.touch(0.6 * bay - 3.3, 3);
  }

  async press(...buttons) {
    for (const name of buttons) {
      await this.run((name) => {
        [...document.querySelectorAll("button")].find((button) => (button.ariaLabel ?? button.textContent) === name).click();
      }, name);
    }
  }

  texts(selector) {
    return this.run((selector) => [...document.querySelectorAll(selector)].map((found) => found.textContent), selector);
  }

  boxes(selector) {
    return this.run((selector) => [...document.querySelectorAll(selector)].map((found) => found.getBoundingClientRect().toJSON()), selector);
  }
}

// Runs `steps` on a fresh page that's paused at Monday 08:00.
export async function withTab(steps) {
  const server = await serve(process.env.SITE);
  const profile = fs.mkdtempSync(path.join(os.tmpdir(), "icicles-"));
  const flags = ["--headless", "--no-sandbox", "--hide-scrollbars", "--remote-debugging-pipe", ...softwareGpu];
  const chromium = spawn(process.env.CHROME_PATH ?? "chromium", [...flags, `--user-data-dir=${profile}`], {
    stdio: ["ignore", "ignore", "ignore", "pipe", "pipe"],
  });
  const send = connect(chromium);
  const limit = setTimeout(() => {
    console.error("The page took over ten minutes.");
    chromium.kill();
    process.exit(1);
  }, 600_000);

  try {
    const { targetId } = await send("Target.createTarget", { url: "about:blank" });
    const { sessionId } = await send("Target.attachToTarget", { targetId, flatten: true });
    const tab = new Tab((method, params) => send(method, params, sessionId));
    await tab.send("Page.enable");
    await tab.send("Page.addScriptToEvaluateOnNewDocument", { source: `${drawNothing}; ${hurryFrames}` });
    await tab.send("Page.navigate", { url: `http://127.0.0.1:${server.address().port}/` });
    await tab.waitFor("canvas");
    await tab.resize(1280, 760, 16);
    await tab.press("Pause", "Start over");
    await steps(tab);
  } finally {
    clearTimeout(limit);
    send("Browser.close");
    await once(chromium, "exit");
    server.close();
    fs.rmSync(profile, { recursive: true, force: true, maxRetries: 5 });
  }
}

export function isInside(box, outer) {
  const slack = 0.5;
  return box.left >= outer.left - slack && box.right <= outer.right + slack
    && box.top >= outer.top - slack && box.bottom <= outer.bottom + slack;
}

export function overlaps(box, other) {
  return box.left < other.right && other.left < box.right && box.top < other.bottom && other.top < box.bottom;
}
