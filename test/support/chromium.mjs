// Drives the built site in Chromium, for what a page test can't do: kill the browser, freeze a tab,
// fill storage to the last character, run a real worker, or force colors.
import { spawn } from "node:child_process";
import { once } from "node:events";
import { mkdtemp, readFile, rm } from "node:fs/promises";
import { createServer } from "node:http";
import { tmpdir } from "node:os";
import { extname, join } from "node:path";
import { setTimeout as sleep } from "node:timers/promises";
import { isDeepStrictEqual } from "node:util";

export { sleep };

const types = { ".css": "text/css", ".js": "text/javascript", ".svg": "image/svg+xml" };

async function serve(folder, drops) {
  const server = createServer(async (request, response) => {
    if (drops(request)) return response.destroy();
    const path = new URL(request.url, "http://localhost").pathname;
    const file = join(folder, path === "/" ? "index.html" : path);
    const body = await readFile(file).catch(() => "<title>Not the game</title>");
    response.writeHead(200, { "content-type": types[extname(file)] ?? "text/html" }).end(body);
  });
  await once(server.listen(0, "127.0.0.1"), "listening");
  return server;
}

class Browser {
  #child;
  #replies = new Map();
  #sent = 0;

  constructor(profile, address) {
    this.profile = profile;
    this.address = address;
  }

  start() {
    const program = process.env.CHROME ?? process.env.CHROME_PATH ?? "chromium";
    const flags = ["--headless", "--no-sandbox", "--remote-debugging-pipe", "--no-first-run"];
    this.#child = spawn(program, [...flags, `--user-data-dir=${this.profile}`], {
      detached: true,
      stdio: ["ignore", "ignore", "ignore", "pipe", "pipe"],
    });
    let unread = "";
    for (const pipe of this.#child.stdio.slice(3)) pipe.on("error", () => {});
    this.#child.stdio[4].setEncoding("utf8").on("data", chunk => {
      const messages = (unread + chunk).split("\0");
      unread = messages.pop();
      for (const message of messages.map(it => JSON.parse(it))) this.#replies.get(message.id)?.(message);
    });
  }

  // Ends all of the browser's processes at once, as a crash would.
  async kill() {
    process.kill(-this.#child.pid, "SIGKILL");
    await once(this.#child, "close");
  }

  async send(method, params = {}, sessionId = undefined) {
    const id = ++this.#sent;
    this.#child.stdio[3].write(JSON.stringify({ id, method, params, sessionId }) + "\0");
    const { result, error } = await Promise.race([
      new Promise(resolve => this.#replies.set(id, resolve)),
      sleep(60_000, { error: { message: "no answer" } }, { ref: false }),
    ]);
    if (error) throw new Error(`${method}: ${error.message}`);
    return result;
  }

  async openBlank() {
    const { targetId } = await this.send("Target.createTarget", { url: "about:blank", newWindow: true });
    const { sessionId } = await this.send("Target.attachToTarget", { targetId, flatten: true });
    const tab = new Tab(this, sessionId);
    await tab.send("Page.enable");
    await tab.resize(1280, 800);
    await tab.emulate({});
    return tab;
  }

  async open() {
    const tab = await this.openBlank();
    await tab.visit();
    return tab;
  }
}

class Tab {
  constructor(browser, session) {
    this.address = browser.address;
    this.send = (method, params) => browser.send(method, params, session);
  }

  // Calls the function in the page.
  async run(action, ...values) {
    const expression = `(${action})(...${JSON.stringify(values)})`;
    const reply = await this.send("Runtime.evaluate", { expression, awaitPromise: true, returnByValue: true });
    if (reply.exceptionDetails) throw new Error(reply.exceptionDetails.exception.description);
    return reply.result.value;
  }

  // Any other path is an empty page, from which the site's storage can be set up.
  async visit(path = "/") {
    await this.send("Page.navigate", { url: this.address + path });
    if (path === "/") await settles(async () => (await this.texts(".date")).length, 1);
  }

  resize(width, height) {
    return this.send("Emulation.setDeviceMetricsOverride", { width, height, deviceScaleFactor: 1, mobile: false });
  }

  // Sets media features. The traffic always stands still, to spare the processor.
  emulate(wanted) {
    const all = Object.entries({ "prefers-reduced-motion": "reduce", ...wanted });
    return this.send("Emulation.setEmulatedMedia", { features: all.map(([name, value]) => ({ name, value })) });
  }

  texts(selector) {
    return this.run(it => [...document.querySelectorAll(it)].map(found => found.textContent), selector);
  }

  press(key) {
    return Promise.all(["keyDown", "keyUp"].map(type => this.send("Input.dispatchKeyEvent", { type, key })));
  }

  // Presses the first button whose label begins with this.
  click(label) {
    return settles(() => this.run(it => {
      const button = [...document.querySelectorAll("button")]
        .find(found => (found.ariaLabel ?? found.textContent).startsWith(it));
      button?.click();
      return button ? it : "no such button";
    }, label), label);
  }
}

// Waits until `read` gives what's expected, and fails if it never does.
export async function settles(read, expected) {
  const deadline = Date.now() + 20_000;
  for (;;) {
    const found = await read();
    if (isDeepStrictEqual(found, expected)) return;
    if (Date.now() > deadline) throw new Error(`expected ${JSON.stringify(expected)}, found ${JSON.stringify(found)}`);
    await sleep(50);
  }
}

// Runs the steps in a browser with a new profile. A failure is reported, and later tests still run.
// Any request that `drops` picks gets no answer, as if the network had gone.
export async function test(title, steps, { drops = () => false } = {}) {
  const server = await serve(process.env.SITE, drops);
  const profile = await mkdtemp(join(tmpdir(), "road-crew-"));
  const browser = new Browser(profile, `http://127.0.0.1:${server.address().port}`);
  browser.start();
  try {
    await steps(browser);
    console.log(`passed: ${title}`);
  } catch (error) {
    console.log(`FAILED: ${title}\n  ${error.message}`);
    process.exitCode = 1;
  } finally {
    await browser.kill();
    server.close();
    await rm(profile, { recursive: true, force: true, maxRetries: 5 });
  }
}
