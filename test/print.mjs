#!/usr/bin/env node
// Presses Print in the built site, and reads the PDF that Chromium makes. A page test has the print
// styles too, but isn't split into pieces of paper.
import assert from "node:assert/strict";
import { inflateSync } from "node:zlib";
import { check, open_tab } from "./chromium.mjs";

// The sizes are in millimeters: the paper's, and then the left, top, width and height of a part.
const strip = 3;
const cases = [
  { presses: ["Letter", "3 across", "Colorist"], pages: 9, paper: [279.4, 215.9], part: [15.77, 15, 247.87, 185.9] },
  { presses: ["A4", "4 across", "Poster"], pages: 16, paper: [297, 210], part: [28.5, 15, 240, 180] },
  { presses: ["A3", "1 across", "Colorist"], pages: 1, paper: [420, 297], part: [32, 15, 356, 267] },
];

const in_mm = points => points * 25.4 / 72;

function expect_near(found, wanted, tolerance) {
  assert(found.every((number, i) => Math.abs(number - wanted[i]) <= tolerance), `${found} isn't ${wanted}`);
}

// A page's part, with a strip on each side that has a neighbor. The pages count from 0.
function with_strips([left, top, width, height], page, across) {
  const [column, row] = [page % across, Math.floor(page / across)];
  const [before, above, after, below] = [column > 0, row > 0, column < across - 1, row < across - 1]
    .map(has_neighbor => has_neighbor ? strip : 0);
  return [left - before, top - above, width + before + after, height + above + below];
}

// Each page's paper, and the first rectangle that it clips to.
function pages_in(pdf) {
  return [...pdf.matchAll(/\/MediaBox \[0 0 (\S+) (\S+)\][^]*?\/Contents (\d+) 0 R/g)].map(([, width, height, id]) => {
    const [, packed] = pdf.match(new RegExp(`\\n${id} 0 obj[^]*?stream\\n([^]*?)\\nendstream`));
    const content = inflateSync(Buffer.from(packed, "latin1")).toString("latin1");
    const [, scale, ...clip] = content.match(/^(\S+) .* cm\nq\n(\S+) (\S+) (\S+) (\S+) re\n/);
    return { paper: [width, height].map(in_mm), picture: clip.map(number => in_mm(number * scale)) };
  });
}

await check(async () => {
  const tab = await open_tab();
  for (const { presses, pages, paper, part } of cases) {
    await tab.run(() => {
      window.asked = new Promise(resolve => {
        window.print = () => resolve(document.querySelectorAll(".printout svg").length);
      });
    });

    for (const label of ["Paper", ...presses, "Print"]) await tab.press(label);
    assert.equal(await tab.run(() => window.asked), pages, "the pages are ready when printing begins");

    const { data } = await tab.send("Page.printToPDF", { preferCSSPageSize: true });
    const printed = pages_in(atob(data));
    assert.equal(printed.length, pages);
    for (const [i, page] of printed.entries()) {
      // Chromium rounds the size of the paper, by less than a point, which is 0.35 mm.
      expect_near(page.paper, paper, 0.35);
      expect_near(page.picture, with_strips(part, i, Math.sqrt(pages)), 0.05);
    }

    await tab.press("Close");
  }
});
