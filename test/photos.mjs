#!/usr/bin/env node
// Opens PNG files in the built site, where Chromium decodes and shrinks them, and counts the points.
import assert from "node:assert/strict";
import { check, open_tab } from "./chromium.mjs";
import { distance, open_photo, points } from "./doodling.mjs";

function expect_about(found, wanted) {
  const is_about = (count, i) => Math.abs(count - wanted[i]) <= (wanted[i] && Math.max(5, 0.03 * wanted[i]));
  assert(found.every(is_about), `${found} isn't about ${wanted}`);
}

const count_near = (some, places, reach) =>
  places.map(place => some.filter(point => distance(point, place) <= reach).length);

// Each shape has its color first. Then a block has its left, top, width and height, a disc has its
// middle and radius, and an arc also has its angles and its width. This runs in the page.
function paint(pen, shapes) {
  for (const [color, ...numbers] of shapes) {
    pen.fillStyle = pen.strokeStyle = color;
    pen.beginPath();
    if (numbers.length === 4) {
      pen.fillRect(...numbers);
    } else if (numbers.length === 3) {
      pen.arc(...numbers, 0, 2 * Math.PI);
      pen.fill();
    } else {
      pen.lineWidth = numbers.pop();
      pen.arc(...numbers);
      pen.stroke();
    }
  }
}

const white = ["white", 0, 0, 960, 720];
const smiley = [
  ["#ffcc00", 480, 360, 300],
  ["black", 370, 280, 50],
  ["black", 590, 280, 50],
  ["black", 480, 380, 170, 0.5, Math.PI - 0.5, 24],
];

const night = [["#606060", 0, 0, 960, 720], ["black", 0, 560, 960, 160], ["white", 720, 200, 70]];
const blocks = [["#c00000", 80, 160, 360, 400], ["black", 520, 160, 360, 400]];

// Pastes a PNG of the shapes while the sheet has the focus. This runs in the page.
async function paste(paint, shapes) {
  const canvas = new OffscreenCanvas(960, 720), clipboardData = new DataTransfer();
  paint(canvas.getContext("2d"), shapes);
  clipboardData.items.add(new File([await canvas.convertToBlob()], "image.png", { type: "image/png" }));
  document.querySelector("#sheet").focus();
  document.activeElement.dispatchEvent(new ClipboardEvent("paste", { clipboardData, bubbles: true, cancelable: true }));
  for (let frames = 0; frames < 1000 && document.querySelector(".hint"); frames++) await new Promise(requestAnimationFrame);
}

await check(async () => {
  const tab = await open_tab();
  async function points_of(shapes, width = 960, height = 720) {
    await tab.press("Blank sheet");
    await open_photo(tab, width, height, paint, shapes);
    return points(tab);
  }

  const eye_and_cheek = async shapes => count_near(await points_of(shapes), [[370, 280], [480, 420]], 45);
  expect_about(await eye_and_cheek([white, ...smiley]), [160, 6]);
  expect_about(count_near(await points_of(night), [[720, 200], [240, 200], [480, 640]], 60), [0, 113, 278]);

  const on_clear = await points_of(blocks);
  expect_about([on_clear.filter(([x]) => x < 480).length, on_clear.filter(([x]) => x >= 480).length], [2091, 3474]);
  assert.deepEqual(on_clear, await points_of([white, ...blocks]));
  assert.deepEqual(await eye_and_cheek(smiley), await eye_and_cheek([white, ...smiley]));

  await tab.press("Blank sheet");
  await tab.run(`shapes => (${paste})(${paint}, shapes)`, [white, blocks[1]]);
  assert.equal((await points(tab)).length, 3474);
  await tab.press("Undo");
  assert.deepEqual(await points(tab), []);

  const halves = await points_of([["#646464", 0, 0, 360, 720], ["#aaaaaa", 360, 0, 360, 720]], 720, 720);
  expect_about([halves.length, halves.filter(([x]) => x < 120 || x >= 480).length], [6111, 0]);

  // Whatever its size and shape, a photo of two tones is black on the left, and nothing else has a
  // point. Most of these have edges that fall inside a cell, and the small ones are enlarged.
  const black = await points_of([["black", 0, 0, 960, 720]]), spoiled = [];
  const sizes = [[722, 720], [334, 1000], [1920, 1080], [3002, 501], [962, 720], [270, 190], [240, 101], [100, 61], [8, 11]];
  for (const [width, height] of sizes) {
    const scale = Math.min(960 / width, 720 / height), blur = 8 + scale;
    const beyond_left_half = ([x, y]) =>
      Math.max(480 - width * scale / 2 - x, x - 480 - blur, Math.abs(y - 360) - height * scale / 2);
    const is_well_inside = point => beyond_left_half(point) < -4 && point[0] < 480 - blur;
    for (const [left, right] of [["#646464", "#aaaaaa"], ["#00000080", "#00000040"]]) {
      const found = await points_of([[left, 0, 0, width / 2, height], [right, width / 2, 0, width / 2, height]], width, height);
      const astray = found.filter(point => beyond_left_half(point) > 0).length;
      const missing = black.filter(is_well_inside).length - found.filter(is_well_inside).length;
      if (astray || missing) spoiled.push(`${left} at ${width} by ${height}: ${astray} astray, ${missing} missing`);
    }
  }

  assert.deepEqual(spoiled, []);
});
