// Serves the built site and drives Chromium, for the scripts beside this file.
import assert from "node:assert/strict";
import { spawn, spawnSync } from "node:child_process";
import { once } from "node:events";
import fs from "node:fs";
import { createServer } from "node:http";
import { tmpdir } from "node:os";
import path from "node:path";

const { SITE, SKIP_FILE, CHROME, CHROME_PATH } = process.env;

const program = [CHROME, CHROME_PATH, "chromium", "chromium-browser", "google-chrome"]
  .find(name => name && spawnSync(name, ["--version"]).status === 0);
if (!program) {
  fs.writeFileSync(SKIP_FILE, "There's no Chromium here.");
  process.exit(0);
}

const server = createServer((request, response) => {
  const name = request.url === "/" ? "/index.html" : path.normalize(request.url);
  fs.readFile(path.join(SITE, name), (error, bytes) => {
    response.writeHead(error ? 404 : 200, { "content-type": name.endsWith(".js") ? "text/javascript" : "text/html" });
    response.end(bytes);
  });
}).listen(0, "127.0.0.1");
await once(server, "listening");

// Chromium's own sandbox won't start as root, and this only opens our page.
const profile = fs.mkdtempSync(path.join(tmpdir(), "chromium-"));
const browser = spawn(
  program,
  ["--headless", "--no-sandbox", "--remote-debugging-pipe", `--user-data-dir=${profile}`],
  { stdio: ["ignore", "ignore", "ignore", "pipe", "pipe"], timeout: 600_000 },
);

const waiting = [];
let unread = "";
browser.stdio[4].setEncoding("utf8").on("data", text => {
  const messages = (unread + text).split("\0");
  unread = messages.pop();
  for (const message of messages.map(JSON.parse)) waiting[message.id]?.(message);
});

const ended = once(browser, "close");

async function send(method, params, sessionId) {
  const reply = new Promise(resolve => {
    browser.stdio[3].write(JSON.stringify({ id: waiting.push(resolve) - 1, method, params, sessionId }) + "\0");
  });

  const { result, error } = await Promise.race([reply, ended.then(() => ({ error: "Chromium has ended" }))]);
  assert.equal(error ?? result.exceptionDetails, undefined);
  return result;
}

// This runs in the page.
async function press(label) {
  const find = () => [...document.querySelectorAll("button")]
    .find(button => (button.ariaLabel ?? button.textContent) === label);
  while (!find()) await new Promise(requestAnimationFrame);
  find().click();
}

// Opens the page as a new browser would, with nothing kept.
export async function open_tab({ width = 1400, height = 950, is_phone = false } = {}) {
  const { browserContextId } = await send("Target.createBrowserContext");
  const { targetId } = await send("Target.createTarget", { url: "about:blank", browserContextId });
  const { sessionId } = await send("Target.attachToTarget", { targetId, flatten: true });
  const tab = {
    send: (method, params) => send(method, params, sessionId),

    // Calls a function in the page, where it can use only its arguments.
    async run(code, ...values) {
      const expression = `(${code})(...${JSON.stringify(values)})`;
      return (await tab.send("Runtime.evaluate", { expression, awaitPromise: true, returnByValue: true })).result.value;
    },

    press: label => tab.run(press, label),
    close: () => send("Target.disposeBrowserContext", { browserContextId }),
  };

  await tab.send("Emulation.setDeviceMetricsOverride", { width, height, deviceScaleFactor: 1, mobile: is_phone });
  await tab.send("Emulation.setTouchEmulationEnabled", { enabled: is_phone });
  await tab.send("Page.navigate", { url: `http://127.0.0.1:${server.address().port}/` });
  await tab.run(async () => {
    while (!document.querySelector("#sheet")) await new Promise(requestAnimationFrame);
  });

  return tab;
}

// Runs a script's checks, and then shuts everything down, whether or not they passed.
export async function check(checks) {
  try {
    await checks();
  } finally {
    browser.stdio[3].end(); // It shuts down when its pipe is closed.
    await ended;
    server.close();
    server.closeAllConnections();
    await fs.promises.rm(profile, { recursive: true, force: true, maxRetries: 10 });
  }
}
