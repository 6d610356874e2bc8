#!/usr/bin/env node
// Draws on a black sheet at a mouse's rate, which is faster than the line can be wound. A page test
// can't, since it waits for the page after each move. slow/slow_strokes.sh makes the same moves
// slowly, and has to take the very same points.
import assert from "node:assert/strict";
import { createHash } from "node:crypto";
import { check, open_tab } from "./chromium.mjs";
import { choose_brush, distance, drag, open_photo, points, quickly, slowly } from "./doodling.mjs";

const pace = process.argv[2] === "slowly" ? slowly : quickly;
const fingerprint = some => createHash("sha256").update(String(some)).digest("hex").slice(0, 12);

const in_moves = (count, place_at) => Array.from({ length: count + 1 }, (_, i) => place_at(i / count));

const circle = in_moves(125, part => [480 + 200 * Math.cos(2 * Math.PI * part), 360 + 200 * Math.sin(2 * Math.PI * part)]);
const vee = in_moves(50, part => [280 + 400 * part, 560 - 800 * Math.abs(part - 0.5)]);
const rub = in_moves(250, part => [480 + 60 * Math.sin(16 * Math.PI * part), 360]);

await check(async () => {
  const tab = await open_tab();
  await open_photo(tab, 960, 720, pen => pen.fillRect(0, 0, 960, 720));
  const black = await points(tab);
  assert.equal(black.length, 15_991);

  // Returns the points that a stroke takes away, and undoes it.
  async function taken_by(path) {
    await drag(tab, path, pace);
    const left = new Set((await points(tab)).map(String));
    await tab.press("Undo");
    assert.deepEqual(await points(tab), black);
    return black.filter(point => !left.has(String(point)));
  }

  await choose_brush(tab, "Erase", 12);
  const ring = await taken_by(circle);
  const off_circle = point => Math.abs(distance(point, [480, 360]) - 200);
  const on_circle = point => off_circle(point) <= 10;
  assert.deepEqual([black, ring].map(some => some.filter(on_circle).length), [605, 605]);
  assert.deepEqual(ring.filter(point => off_circle(point) > 19), []);
  assert.equal(fingerprint(ring), "6867da96bd5a");

  await choose_brush(tab, "Erase", 36);
  const at_tip = point => distance(point, [480, 560]) <= 30;
  assert.deepEqual([black, await taken_by(vee)].map(some => some.filter(at_tip).length), [66, 66]);

  await choose_brush(tab, "Lighten", 36, 10);
  const lightened = await taken_by(rub);
  assert(180 <= lightened.length && lightened.length <= 200, `the rub took ${lightened.length} points`);
  assert.equal(fingerprint(lightened), "a22ffa200acc");
});
