#!/usr/bin/env node
// The same movement leaves the same shading and points at any speed. This draws random scribbles
// with each brush and each hand, first a move at a time, and then on a page that's kept busy.
import assert from "node:assert/strict";
import { check, open_tab } from "./chromium.mjs";
import { choose_brush, drag, finger, mouse, open_photo, points, quickly, slowly } from "./doodling.mjs";

let seed = Number(process.argv[2] ?? 1);
const between = (low, high) => low + (seed = seed * 48_271 % 2_147_483_647) % (high - low + 1);

// It has trembles, short moves and leaps, and may leave the sheet.
function scribble() {
  const path = [[between(200, 760), between(200, 520)]];
  while (path.length < 30) {
    const reach = [3, 30, 200][between(0, 2)], [x, y] = path.at(-1);
    path.push([Math.abs(x + between(-reach, reach)) % 990, Math.abs(y + between(-reach, reach)) % 750]);
  }

  return path;
}

// This runs in the page, and makes each move take as long as it would on a slow machine.
function set_delay(milliseconds) {
  window.onpointermove = () => {
    for (const start = performance.now(); performance.now() < start + milliseconds;);
  };
}

const shown_tones = () => [...document.querySelectorAll(".shading-layer path")].map(tone => tone.getAttribute("d"));

await check(async () => {
  const differing = [];
  for (const hand of [mouse, finger]) {
    const tab = await open_tab({ is_phone: hand === finger });
    await tab.press("Plump");
    await open_photo(tab, 960, 720, pen => {
      pen.fillStyle = "#aaaaaa";
      pen.fillRect(0, 0, 960, 720);
    });

    const shown = async () => JSON.stringify([await tab.run(shown_tones), await points(tab)]);
    const gray = await shown();
    for (const tool of ["Shade", "Lighten", "Erase"]) {
      const path = scribble(), results = new Set();
      await choose_brush(tab, tool, between(8, 120), between(10, 100));
      for (const [pace, delay] of [[slowly, 0], [quickly, between(30, 100)], [() => {}, 200]]) {
        await tab.run(set_delay, delay);
        await drag(tab, path, pace, hand);
        results.add(await shown());
        await tab.press("Undo");
      }

      assert(!results.has(gray), `${tool} by ${hand.name} did nothing`);
      if (results.size > 1) differing.push(`${tool} by ${hand.name}`);
    }

    await tab.close();
  }

  assert.deepEqual(differing, []);
});
