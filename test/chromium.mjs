// Drives the built site in Chromium on the real clock, which stands still in a page test.
import { spawn } from "node:child_process";
import { EventEmitter, once } from "node:events";
import { mkdtempSync, readFileSync, rmSync } from "node:fs";
import { createServer } from "node:http";
import { tmpdir } from "node:os";
import { extname, join } from "node:path";
import { setTimeout as sleep } from "node:timers/promises";

const types = { ".html": "text/html", ".js": "text/javascript", ".wasm": "application/wasm" };

function serve(request, response) {
  const file = join(process.env.SITE, request.url === "/" ? "index.html" : request.url);
  try {
    const body = readFileSync(file);
    response.writeHead(200, { "content-type": types[extname(file)] ?? "text/plain" }).end(body);
  } catch {
    response.writeHead(404).end();
  }
}

// Calls `play` with a phone of 390 by 780 that has no WebGPU, and then closes it.
export async function withPhone(play) {
  const server = createServer(serve).listen(0, "127.0.0.1");
  await once(server, "listening");
  const profile = mkdtempSync(join(tmpdir(), "veins-"));
  const browser = spawn(
    process.env.CHROME_PATH ?? process.env.CHROME ?? "chromium",
    ["--headless", "--no-sandbox", "--disable-gpu", "--remote-debugging-pipe", `--user-data-dir=${profile}`],
    { stdio: ["ignore", "ignore", "ignore", "pipe", "pipe"] },
  );

  const closed = once(browser, "close");
  const replies = new Map();
  const events = new EventEmitter();
  let unread = "";
  browser.stdio[4].setEncoding("utf8").on("data", (text) => {
    const messages = (unread + text).split("\0");
    unread = messages.pop();
    for (const message of messages.map((json) => JSON.parse(json))) {
      if (message.method) events.emit(message.method);
      else replies.get(message.id)?.(message);
    }
  });

  let sessionId;
  const send = (method, params) =>
    new Promise((resolve, reject) => {
      const id = replies.size + 1;
      replies.set(id, ({ result, error }) => (error ? reject(Error(`${method}: ${error.message}`)) : resolve(result)));
      browser.stdio[3].write(`${JSON.stringify({ id, method, params, sessionId })}\0`);
    });

  const deadline = setTimeout(() => {
    browser.kill();
    throw Error("the page is stuck");
  }, 240_000);

  try {
    const { targetId } = await send("Target.createTarget", { url: "about:blank" });
    ({ sessionId } = await send("Target.attachToTarget", { targetId, flatten: true }));
    await send("Page.enable");
    await send("Emulation.setFocusEmulationEnabled", { enabled: true });
    await send("Emulation.setDeviceMetricsOverride", { width: 390, height: 780, deviceScaleFactor: 1, mobile: true });
    await send("Emulation.setTouchEmulationEnabled", { enabled: true });
    await play(new Phone(send, events, `http://127.0.0.1:${server.address().port}/`));
  } finally {
    clearTimeout(deadline);
    sessionId = undefined;
    send("Browser.close");
    await closed;
    server.close();
    rmSync(profile, { recursive: true, force: true, maxRetries: 5 });
  }
}

class Phone {
  constructor(send, events, site) {
    Object.assign(this, { send, events, site });
  }

  // Calls a function in the page.
  async run(code, ...values) {
    const expression = `(${code})(...${JSON.stringify(values)})`;
    const reply = await this.send("Runtime.evaluate", { expression, returnByValue: true, awaitPromise: true });
    if (reply.exceptionDetails) throw Error(reply.exceptionDetails.exception.description);
    return reply.result.value;
  }

  text() {
    return this.run(() => document.body?.innerText ?? "");
  }

  async waitFor(words) {
    for (const end = Date.now() + 60_000; !(await this.text()).match(words); await sleep(10)) {
      if (Date.now() > end) throw Error(`the page never said ${words}: ${await this.text()}`);
    }
  }

  // Loads the page afresh. Chromium may never answer a navigation that overtakes another, so the
  // blank page has to finish loading first.
  async open(code) {
    const loaded = once(this.events, "Page.loadEventFired");
    await this.send("Page.navigate", { url: "about:blank" });
    await loaded;
    await this.send("Page.navigate", { url: `${this.site}#${code}` });
  }

  placeOf(label) {
    return this.run((label) => {
      const box = [...document.querySelectorAll("button")].find((it) => it.innerText === label).getBoundingClientRect();
      return { x: box.x + box.width / 2, y: box.y + box.height / 2 };
    }, label);
  }

  // Like a real finger, it doesn't wait for the page between coming down and lifting.
  tap(place) {
    return Promise.all([
      this.send("Input.dispatchTouchEvent", { type: "touchStart", touchPoints: [place] }),
      this.send("Input.dispatchTouchEvent", { type: "touchEnd", touchPoints: [] }),
    ]);
  }
}
