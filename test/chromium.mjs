// Serves the built site, and drives it in Chromium, for the scripts beside this file.
import assert from "node:assert/strict";
import { spawn } from "node:child_process";
import { once } from "node:events";
import { mkdtemp, readFile, rm } from "node:fs/promises";
import { createServer } from "node:http";
import { tmpdir } from "node:os";
import { extname, join } from "node:path";
import { setTimeout as sleep } from "node:timers/promises";

const types = { ".html": "text/html", ".js": "text/javascript", ".svg": "image/svg+xml" };

const server = createServer(async (request, response) => {
  const path = request.url === "/" ? "/index.html" : request.url;
  const body = await readFile(join(process.env.SITE, path)).catch(() => null);
  response.writeHead(body ? 200 : 404, { "content-type": types[extname(path)] ?? "text/plain" });
  response.end(body);
}).listen(0, "127.0.0.1");

const profile = await mkdtemp(join(tmpdir(), "load-sample-"));
const browser = spawn(
  process.env.CHROME_PATH ?? "chromium",
  ["--headless", "--no-sandbox", "--remote-debugging-pipe", `--user-data-dir=${profile}`],
  { stdio: ["ignore", "ignore", "ignore", "pipe", "pipe"], timeout: 240_000 },
);

// If the browser dies, the script ends and fails, and doesn't wait for ever.
browser.on("close", () => server.close());

// Chromium's debugging pipe carries JSON messages, each ended by a zero byte.
const replies = [];
let unread = "";
let sessionId, browserContextId;
browser.stdio[4].setEncoding("utf8").on("data", (chunk) => {
  const messages = (unread + chunk).split("\0");
  unread = messages.pop();
  for (const message of messages.map((text) => JSON.parse(text))) {
    if (message.method === "Page.javascriptDialogOpening") send("Page.handleJavaScriptDialog", { accept: false });
    replies[message.id]?.(message.result);
  }
});

export function send(method, params = {}) {
  browser.stdio[3].write(JSON.stringify({ id: replies.length, sessionId, method, params }) + "\0");
  return new Promise((resolve) => replies.push(resolve));
}

export async function evaluate(expression) {
  return (await send("Runtime.evaluate", { expression, returnByValue: true, awaitPromise: true }))?.result.value;
}

export async function expectSoon(expression, expected) {
  for (let tries = 0; tries < 600 && (await evaluate(expression)) !== expected; tries++) await sleep(100);
  assert.equal(await evaluate(expression), expected);
}

export const textsOf = (selector) => `[...document.querySelectorAll("${selector}")].map(it => it.textContent).join()`;

// A space stands for Enter, and an x for Escape.
export const namesOf = (keys) => [...keys].map((key) => ({ " ": "Enter", x: "Escape" })[key] ?? key);

export function burst(keys) {
  return Promise.all(namesOf(keys).map((key) => send("Input.dispatchKeyEvent", { type: "keyDown", key })));
}

// Tabs that are opened after this have nothing stored yet.
export async function startAfresh() {
  sessionId = undefined;
  if (browserContextId) await send("Target.disposeBrowserContext", { browserContextId });
  ({ browserContextId } = await send("Target.createBrowserContext"));
}

// Opens the site in a new tab, which later steps go to. `source` runs before each load of the page.
export async function openTab(source) {
  sessionId = undefined;
  const { targetId } = await send("Target.createTarget", { url: "about:blank", browserContextId });
  ({ sessionId } = await send("Target.attachToTarget", { targetId, flatten: true }));
  await send("Page.enable");
  await send("Page.addScriptToEvaluateOnNewDocument", { source });
  await send("Page.navigate", { url: `http://127.0.0.1:${server.address().port}/` });
  return sessionId;
}

export async function turnTo(tab) {
  sessionId = tab;
  await send("Page.bringToFront");
}

// In the middle of a save the browser asks first. That's answered no, so this lets every save finish.
export async function reload() {
  await evaluate("window.isOld = true");
  for (let tries = 0; tries < 100 && (await evaluate("window.isOld")); tries++) {
    await send("Page.reload");
    await sleep(200);
  }

  await expectSoon(`!window.isOld && !!document.querySelector("main")`, true);
}

export async function quit() {
  browser.kill();
  await once(browser, "close");
  await rm(profile, { recursive: true, force: true, maxRetries: 10 });
}
