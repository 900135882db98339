// Serves the built site on the loopback address, and drives it in Chromium.
import { spawn } from "node:child_process";
import { mkdtempSync, readFileSync, rmSync } from "node:fs";
import { createServer } from "node:http";
import { tmpdir } from "node:os";
import { extname, join } from "node:path";

const types = { ".html": "text/html", ".js": "text/javascript", ".css": "text/css" };

function serve(site) {
  const server = createServer((request, response) => {
    const path = new URL(request.url, "http://127.0.0.1").pathname.replace(/\/$/, "/index.html");
    try {
      const body = readFileSync(join(site, path));
      response.writeHead(200, { "content-type": types[extname(path)] ?? "text/plain" }).end(body);
    } catch {
      response.writeHead(404).end();
    }
  });
  return new Promise((resolve) => server.listen(0, "127.0.0.1", () => resolve(server)));
}

function launch(profile) {
  const flags = ["--headless", "--remote-debugging-pipe", `--user-data-dir=${profile}`];
  // Chromium can't have a sandbox as root. It opens only this project's own site.
  if (process.getuid() === 0) flags.push("--no-sandbox");
  const program = process.env.CHROME_PATH ?? "chromium";
  return spawn(program, [...flags, "--window-size=1400,900", "about:blank"], {
    stdio: ["ignore", "ignore", "ignore", "pipe", "pipe"],
    detached: true,
  });
}

// Speaks the DevTools protocol, whose messages are JSON with a zero byte after each.
function connect(chromium, onEvent) {
  const waiting = new Map();
  let lastId = 0;
  let received = "";
  chromium.stdio[4].setEncoding("utf8").on("data", (piece) => {
    const messages = (received + piece).split("\0");
    received = messages.pop();
    for (const message of messages.map((text) => JSON.parse(text))) {
      if (message.id) waiting.get(message.id)(message);
      else onEvent(message);
    }
  });

  return async (method, params, sessionId) => {
    const id = ++lastId;
    chromium.stdio[3].write(`${JSON.stringify({ id, method, params, sessionId })}\0`);
    const reply = await new Promise((resolve) => waiting.set(id, resolve));
    if (reply.error) throw new Error(`${method}: ${reply.error.message}`);
    return reply.result;
  };
}

// Calls `use` with a tab in a new browser. It fails if the page crashes, panics or logs an error,
// or if `use` takes longer than `seconds`.
export async function withTab(seconds, use) {
  const server = await serve(process.env.SITE);
  const profile = mkdtempSync(join(tmpdir(), "preface-"));
  const chromium = launch(profile);
  const { promise: stopped, reject: stop } = Promise.withResolvers();
  let step = "starting";
  const timer = setTimeout(() => stop(new Error(`over ${seconds} s, at ${step}`)), seconds * 1000);
  const closed = new Promise((resolve) => chromium.on("close", resolve));
  for (const part of [chromium, ...chromium.stdio.slice(3)]) part.on("error", stop);

  let onLoad = () => {};
  const send = connect(chromium, ({ method, params }) => {
    if (method === "Page.loadEventFired") onLoad();
    if (method === "Inspector.targetCrashed") stop(new Error("the tab crashed"));
    if (method === "Runtime.exceptionThrown" || params?.type === "error") {
      stop(new Error(`the page reported ${JSON.stringify(params).slice(0, 500)}`));
    }
  });

  async function run() {
    const { targetId } = await send("Target.createTarget", { url: "about:blank" });
    const { sessionId } = await send("Target.attachToTarget", { targetId, flatten: true });
    for (const area of ["Inspector", "Page", "Runtime"]) await send(`${area}.enable`, {}, sessionId);
    await send("Browser.setDownloadBehavior", { behavior: "allow", downloadPath: profile });

    // Runs a function in the page, and returns its result once it's truthy.
    async function until(code, ...values) {
      const expression = `(${code})(...${JSON.stringify(values)})`;
      step = JSON.stringify(values).slice(0, 80);
      for (;;) {
        const reply = await send("Runtime.evaluate", { expression, returnByValue: true }, sessionId);
        if (reply.exceptionDetails) throw new Error(reply.result.description);
        if (reply.result.value) return reply.result.value;
        await new Promise((resolve) => setTimeout(resolve, 20));
      }
    }

    async function visit(url) {
      const loaded = new Promise((resolve) => (onLoad = resolve));
      await send("Page.navigate", { url }, sessionId);
      await loaded;
    }

    const reload = () => visit(`http://127.0.0.1:${server.address().port}/`);
    const show = (html) => visit(`data:text/html;charset=utf-8,${encodeURIComponent(html)}`);
    const screen = { height: 900, deviceScaleFactor: 1, mobile: false };
    const resize = (width) => send("Emulation.setDeviceMetricsOverride", { ...screen, width }, sessionId);

    await reload();
    return use({ until, reload, show, resize, downloads: profile });
  }

  try {
    return await Promise.race([run(), stopped]);
  } finally {
    clearTimeout(timer);
    if (chromium.pid) process.kill(-chromium.pid, "SIGKILL");
    await closed;
    server.close().closeAllConnections();
    rmSync(profile, { recursive: true, force: true, maxRetries: 5 });
  }
}
