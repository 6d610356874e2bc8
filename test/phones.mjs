#!/usr/bin/env node
// Swipes the built site with a thumb, on a phone that's held sideways. Chromium gives a touch that's
// near the sheet to the sheet, so the swipes have to be real.
import assert from "node:assert/strict";
import { check, open_tab } from "./chromium.mjs";
import { distance, drag, finger, next_frame, points, sheet_box, slowly } from "./doodling.mjs";

const point_count = () => document.querySelector("#point-count").textContent;

// The thumb rests before it lifts, so that the page doesn't glide on. Returns how far it scrolled.
async function swipe(tab, x, y, down) {
  const before = await tab.run(() => scrollY);
  await tab.send(...finger("press", x, y));
  for (const part of [0.5, 1, 1, 1]) await tab.send(...finger("move", x, y + part * down));
  await tab.send("Input.dispatchTouchEvent", { type: "touchCancel", touchPoints: [] });
  await next_frame(tab);
  return await tab.run(() => scrollY) - before;
}

// This runs in the page, and lists the controls that a finger can't get to, even by scrolling.
function out_of_reach(selector) {
  return [...document.querySelectorAll(selector)].filter(control => {
    if (!control.checkVisibility() || control.disabled || control.type === "file") return false;
    control.scrollIntoView({ block: "center" });
    const { x, y, width, height } = control.getBoundingClientRect();
    return !control.contains(document.elementFromPoint(x + width / 2, y + height / 2));
  }).map(control => control.outerHTML);
}

await check(async () => {
  for (const [width, height] of [[844, 390], [667, 375], [568, 320]]) {
    const tab = await open_tab({ width, height, is_phone: true });
    const box = await sheet_box(tab), centered = Math.round(box.y - (height - box.height) / 2);
    assert(box.left >= 0 && box.right <= width && box.height <= height, `the sheet is ${box.width} by ${box.height}`);

    // At the top, the sheet and the bottom, swipe from both sides of a square at each edge.
    for (const [scroll, down] of [[0, -60], [centered, 60], [10_000, 60]]) {
      for (const x of [1, 45, width - 45, width - 1]) {
        await tab.run(y => scrollTo(0, y), scroll);
        await next_frame(tab);
        assert(await swipe(tab, x, height / 2, down) * down < 0, `a swipe at ${x} didn't scroll from ${scroll}`);
      }
    }

    assert.equal(await tab.run(point_count), "4,490 points");
    assert.deepEqual(await tab.run(out_of_reach, "button, input"), []);
    for (const label of ["Paper", "A4", "4 across"]) await tab.press(label);
    assert.deepEqual(await tab.run(out_of_reach, "dialog button"), []);
    for (const label of ["Close", "Save"]) await tab.press(label);
    assert.deepEqual(await tab.run(out_of_reach, "[role=menuitem]"), []);

    for (const label of ["Save", "Blank sheet"]) await tab.press(label);
    await tab.run(y => scrollTo(0, y), centered);
    await next_frame(tab);
    await drag(tab, [[700, 150], [750, 150], [800, 150]], slowly, finger);
    const shaded = await points(tab);
    assert(shaded.length > 50 && shaded.every(point => distance(point, [750, 150]) < 90));
    await tab.close();
  }
});
