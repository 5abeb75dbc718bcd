// Serves the built site, and drives it in Chromium, for the scripts in test/.
import assert from "node:assert/strict";
import { spawn } from "node:child_process";
import { EventEmitter, once } from "node:events";
import { mkdtemp, readFile, rm } from "node:fs/promises";
import { createServer } from "node:http";
import { tmpdir } from "node:os";
import { extname, join } from "node:path";
import { setTimeout as sleep } from "node:timers/promises";

const types = { ".html": "text/html", ".js": "text/javascript", ".css": "text/css", ".wasm": "application/wasm" };
const server = createServer(async (request, response) => {
  const path = request.url === "/" ? "index.html" : new URL(request.url, address).pathname;
  const body = await readFile(join(process.env.SITE, path)).catch(() => null);
  response.writeHead(body ? 200 : 404, { "content-type": types[extname(path)] ?? "text/plain" }).end(body);
}).listen(0, "127.0.0.1");
await once(server, "listening");
const address = `http://127.0.0.1:${server.address().port}`;

// With reduced motion, the page opens paused.
const profile = await mkdtemp(join(tmpdir(), "socks-"));
const chromium = spawn(
  process.env.CHROME_PATH ?? process.env.CHROME ?? "chromium",
  ["--headless", "--no-sandbox", "--remote-debugging-pipe", "--force-prefers-reduced-motion", `--user-data-dir=${profile}`],
  { stdio: ["ignore", "ignore", "ignore", "pipe", "pipe"], timeout: 240_000 },
);
const exit = once(chromium, "exit");

// The DevTools protocol is JSON, with a zero byte after each message.
const replies = [];
export const events = new EventEmitter();
let unread = "", sessionId;
chromium.stdio[4].setEncoding("utf8").on("data", (chunk) => {
  const messages = (unread + chunk).split("\0");
  unread = messages.pop();
  for (const message of messages.map((text) => JSON.parse(text))) {
    if (message.method) events.emit(message.method, message.params);
    else replies[message.id](message);
  }
});

export async function send(method, params) {
  const reply = new Promise((resolve) => replies.push(resolve));
  chromium.stdio[3].write(JSON.stringify({ id: replies.length - 1, sessionId, method, params }) + "\0");
  const { result, error } = await Promise.race([reply, exit.then(() => ({ error: "Chromium has gone" }))]);
  assert.equal(error, undefined);
  return result;
}

// Reads the page once it has had two frames to catch up.
export async function read(selector, property) {
  const expression = `new Promise((done) => requestAnimationFrame(() => requestAnimationFrame(done)))
    .then(() => [...document.querySelectorAll("${selector}")].map((it) => it.${property}))`;
  return (await send("Runtime.evaluate", { expression, awaitPromise: true, returnByValue: true })).result.value;
}

// A point is in the hall's units, in a window of 1440 by 810. `buttons` are those that are down.
export const scale = 680 / 128;
const onPage = ([x, y]) => ({ x: 720 + (x - 122) * scale, y: 405 + (y - 64) * scale });
export const mouse = (type, point, button, buttons) =>
  send("Input.dispatchMouseEvent", { type, ...onPage(point), button, buttons });
export const wheel = (point, deltaY) =>
  send("Input.dispatchMouseEvent", { type: "mouseWheel", ...onPage(point), deltaX: 0, deltaY });

export async function drag(button, buttons, points) {
  await mouse("mousePressed", points[0], button, buttons);
  for (const point of points) await mouse("mouseMoved", point, button, buttons);
  await mouse("mouseReleased", points.at(-1), button, 0);
}

// Opens the page in a new tab, which gets the steps that follow.
export async function openTab() {
  const { targetId } = await send("Target.createTarget", { url: "about:blank" });
  ({ sessionId } = await send("Target.attachToTarget", { targetId, flatten: true }));
  await send("Page.enable");
  await send("Emulation.setDeviceMetricsOverride", { width: 1440, height: 810, deviceScaleFactor: 1, mobile: false });
  await send("Page.navigate", { url: address });
  while ((await read(".equation strong", "textContent"))?.[0] !== "609") await sleep(100);
  return sessionId;
}

// A tab that isn't brought to the front has no frames, so it can't be read.
export async function turnTo(tab, { toFront = true } = {}) {
  sessionId = tab;
  if (toFront) await send("Page.bringToFront");
}

// Opens the page, runs the steps, and then stops Chromium and the server.
export async function withPage(steps) {
  try {
    await steps(await openTab());
  } finally {
    chromium.kill();
    await exit;
    server.close();
    await rm(profile, { recursive: true, maxRetries: 10 });
  }
}
