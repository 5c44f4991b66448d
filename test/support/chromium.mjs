// Drives the built site in Chromium, for what a page test can't do: time a step by the real clock,
// fill the storage to the last character, or send events just as some device would.
import { spawn, spawnSync } from "node:child_process";
import { existsSync, mkdtempSync, readFileSync, rmSync } from "node:fs";
import { createServer } from "node:http";
import { tmpdir } from "node:os";
import { extname, join } from "node:path";

const { CHROME, CHROME_PATH, SITE } = process.env;
const types = { ".html": "text/html", ".js": "text/javascript", ".css": "text/css" };
const patience = 30_000;

const server = createServer((request, response) => {
  const { pathname } = new URL(request.url, "http://localhost");
  const file = join(SITE, pathname === "/" ? "index.html" : pathname);
  if (!existsSync(file)) return response.writeHead(404).end();
  response.writeHead(200, { "content-type": types[extname(file)] ?? "image/svg+xml" });
  response.end(readFileSync(file));
});
await new Promise(resolve => server.listen(0, "127.0.0.1", resolve));

const isInstalled = name => name && !spawnSync(name, ["--version"]).error;
const program = [CHROME, CHROME_PATH, "chromium", "google-chrome"].find(isInstalled);
const profile = mkdtempSync(join(tmpdir(), "ikat-"));
const flags = ["--headless", "--no-sandbox", "--remote-debugging-pipe", "--window-size=1280,1000"];
const chromium = spawn(program, [...flags, `--user-data-dir=${profile}`], {
  stdio: ["ignore", "ignore", "pipe", "pipe", "pipe"],
});

// Chromium's helper processes outlive it by a moment, and may still write to the profile. They share
// its stderr, so "close" comes only when the last of them has gone, which "exit" doesn't wait for.
const allHaveGone = new Promise(resolve => chromium.on("close", resolve));
chromium.stderr.resume();

// Each message of the DevTools protocol is JSON, and ends with a zero byte.
const awaited = new Map();
let lastId = 0;
let unread = "";
chromium.stdio[4].setEncoding("utf8").on("data", text => {
  const messages = (unread + text).split("\0");
  unread = messages.pop();
  for (const reply of messages.map(it => JSON.parse(it))) awaited.get(reply.id)?.(reply);
});

function call(method, params = {}, sessionId) {
  const id = ++lastId;
  chromium.stdio[3].write(`${JSON.stringify({ id, method, params, sessionId })}\0`);
  return new Promise((resolve, reject) => {
    setTimeout(() => reject(new Error(`${method} had no answer`)), patience).unref();
    awaited.set(id, ({ result, error }) => (error ? reject(new Error(error.message)) : resolve(result)));
  });
}

export const spark = "gentle_.i.-imi-.i._Spark";
export const peg = (x, y) => `.peg[transform='translate(${x} ${y})']`;

class Tab {
  constructor(session) {
    this.send = (method, params) => call(method, params, session);
  }

  // Runs a function in the page, once that has drawn what earlier steps did.
  async run(code, ...values) {
    const expression = `new Promise(requestAnimationFrame).then(() => (${code})(...${JSON.stringify(values)}))`;
    const reply = await this.send("Runtime.evaluate", { expression, awaitPromise: true, returnByValue: true });
    if (reply.exceptionDetails) throw new Error(reply.exceptionDetails.exception.description);
    return reply.result.value;
  }

  async visit(pattern) {
    const url = `http://127.0.0.1:${server.address().port}/?pattern=${encodeURIComponent(pattern)}`;
    await this.send("Page.navigate", { url });
    await this.run(async () => {
      while (!document.querySelector("#frame")) await new Promise(requestAnimationFrame);
    });
  }

  texts(selector) {
    return this.run(it => [...document.querySelectorAll(it)].map(found => found.textContent), selector);
  }

  attribute(selector, name) {
    return this.run((it, key) => document.querySelector(it)?.getAttribute(key) ?? "", selector, name);
  }

  async caption() {
    return (await this.texts(".caption")).join("");
  }

  // The path of the thread that's on the side pegs.
  cord() {
    return this.attribute(".twist", "d");
  }

  async figures() {
    return (await this.texts(".summary dd")).join(", ");
  }

  // Clicks as a screen reader does, with no pointer.
  activate(selector) {
    return this.run(it => {
      document.querySelector(it).dispatchEvent(new MouseEvent("click", { bubbles: true }));
    }, selector);
  }

  async clickButton(label) {
    await this.run(it => {
      [...document.querySelectorAll("button")].find(button => button.textContent === it).click();
    }, label);
  }

  async wind(pegs) {
    for (const [x, y] of pegs) await this.activate(peg(x, y));
  }

  // `key` is what's marked on a key, and `code` is its place.
  async press(key, code = `Key${key.toUpperCase()}`, modifiers = 0) {
    for (const type of ["keyDown", "keyUp"]) {
      await this.send("Input.dispatchKeyEvent", { type, key, code, modifiers });
    }
  }
}

// Runs some steps on a pattern, in an empty browser.
export async function check(title, pattern, steps) {
  const { browserContextId } = await call("Target.createBrowserContext");
  try {
    const { targetId } = await call("Target.createTarget", { url: "about:blank", browserContextId });
    const tab = new Tab((await call("Target.attachToTarget", { targetId, flatten: true })).sessionId);
    await tab.visit(pattern);
    await steps(tab);
  } catch (error) {
    console.error(`failed: ${title}\n${error.message}`);
    process.exitCode = 1;
  }

  await call("Target.disposeBrowserContext", { browserContextId });
}

export async function finish() {
  server.close();
  chromium.kill();
  await allHaveGone;
  rmSync(profile, { recursive: true });
}
