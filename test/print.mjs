#!/usr/bin/env node
// Presses Print in the built site, and reads the PDF that Chromium makes. A page test has the print
// styles too, but isn't split into pieces of paper.
import assert from "node:assert/strict";
import { spawn, spawnSync } from "node:child_process";
import { once } from "node:events";
import fs from "node:fs";
import { createServer } from "node:http";
import { tmpdir } from "node:os";
import path from "node:path";
import { inflateSync } from "node:zlib";

const { SITE, SKIP_FILE, CHROME, CHROME_PATH } = process.env;

// The sizes are in millimeters: the paper's, and then the left, top, width and height of a part.
const strip = 3;
const cases = [
  { presses: ["Letter", "3 across", "Colorist"], pages: 9, paper: [279.4, 215.9], part: [15.77, 15, 247.87, 185.9] },
  { presses: ["A4", "4 across", "Poster"], pages: 16, paper: [297, 210], part: [28.5, 15, 240, 180] },
  { presses: ["A3", "1 across", "Colorist"], pages: 1, paper: [420, 297], part: [32, 15, 356, 267] },
];

const program = [CHROME, CHROME_PATH, "chromium", "chromium-browser", "google-chrome"]
  .find(name => name && spawnSync(name, ["--version"]).status === 0);
if (!program) {
  fs.writeFileSync(SKIP_FILE, "There's no Chromium here.");
  process.exit(0);
}

const server = createServer((request, response) => {
  const name = request.url === "/" ? "/index.html" : path.normalize(request.url);
  fs.readFile(path.join(SITE, name), (error, bytes) => {
    response.writeHead(error ? 404 : 200, { "content-type": name.endsWith(".js") ? "text/javascript" : "text/html" });
    response.end(bytes);
  });
}).listen(0, "127.0.0.1");
await once(server, "listening");

// Chromium's own sandbox won't start as root, and this only opens our page.
const profile = fs.mkdtempSync(path.join(tmpdir(), "print-"));
const browser = spawn(
  program,
  ["--headless", "--no-sandbox", "--remote-debugging-pipe", `--user-data-dir=${profile}`],
  { stdio: ["ignore", "ignore", "ignore", "pipe", "pipe"], timeout: 120_000 },
);

const waiting = [];
let unread = "";
browser.stdio[4].setEncoding("utf8").on("data", text => {
  const messages = (unread + text).split("\0");
  unread = messages.pop();
  for (const message of messages.map(JSON.parse)) waiting[message.id]?.(message);
});

const ended = once(browser, "close");

async function send(method, params, sessionId) {
  const reply = new Promise(resolve => {
    browser.stdio[3].write(JSON.stringify({ id: waiting.push(resolve) - 1, method, params, sessionId }) + "\0");
  });

  const { result, error } = await Promise.race([reply, ended.then(() => ({ error: "Chromium has ended" }))]);
  assert.equal(error ?? result.exceptionDetails, undefined);
  return result;
}

// This runs in the page.
async function press(label) {
  const find = () => [...document.querySelectorAll("button")]
    .find(button => (button.ariaLabel ?? button.textContent) === label);
  while (!find()) await new Promise(requestAnimationFrame);
  find().click();
}

const in_mm = points => points * 25.4 / 72;

function expect_near(found, wanted, tolerance) {
  assert(found.every((number, i) => Math.abs(number - wanted[i]) <= tolerance), `${found} isn't ${wanted}`);
}

// A page's part, with a strip on each side that has a neighbor. The pages count from 0.
function with_strips([left, top, width, height], page, across) {
  const [column, row] = [page % across, Math.floor(page / across)];
  const [before, above, after, below] = [column > 0, row > 0, column < across - 1, row < across - 1]
    .map(has_neighbor => has_neighbor ? strip : 0);
  return [left - before, top - above, width + before + after, height + above + below];
}

// Each page's paper, and the first rectangle that it clips to.
function pages_in(pdf) {
  return [...pdf.matchAll(/\/MediaBox \[0 0 (\S+) (\S+)\][^]*?\/Contents (\d+) 0 R/g)].map(([, width, height, id]) => {
    const [, packed] = pdf.match(new RegExp(`\\n${id} 0 obj[^]*?stream\\n([^]*?)\\nendstream`));
    const content = inflateSync(Buffer.from(packed, "latin1")).toString("latin1");
    const [, scale, ...clip] = content.match(/^(\S+) .* cm\nq\n(\S+) (\S+) (\S+) (\S+) re\n/);
    return { paper: [width, height].map(in_mm), picture: clip.map(number => in_mm(number * scale)) };
  });
}

try {
  const { targetId } = await send("Target.createTarget", { url: "about:blank" });
  const { sessionId } = await send("Target.attachToTarget", { targetId, flatten: true });
  const run = expression => send("Runtime.evaluate", { expression, awaitPromise: true }, sessionId);
  await send("Page.navigate", { url: `http://127.0.0.1:${server.address().port}/` }, sessionId);
  for (const { presses, pages, paper, part } of cases) {
    await run(`window.asked = new Promise(resolve => {
      window.print = () => resolve(document.querySelectorAll(".printout svg").length);
    }); null`);
    for (const label of ["Paper", ...presses, "Print"]) await run(`(${press})("${label}")`);
    assert.equal((await run("asked")).result.value, pages, "the pages are ready when printing begins");

    const { data } = await send("Page.printToPDF", { preferCSSPageSize: true }, sessionId);
    const printed = pages_in(atob(data));
    assert.equal(printed.length, pages);
    for (const [i, page] of printed.entries()) {
      // Chromium rounds the size of the paper, by less than a point, which is 0.35 mm.
      expect_near(page.paper, paper, 0.35);
      expect_near(page.picture, with_strips(part, i, Math.sqrt(pages)), 0.05);
    }

    await run(`(${press})("Close")`);
  }
} finally {
  browser.stdio[3].end(); // It shuts down when its pipe is closed.
  await ended;
  server.close();
  server.closeAllConnections();
  await fs.promises.rm(profile, { recursive: true, force: true, maxRetries: 10 });
}
