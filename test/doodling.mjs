// Ways for the scripts to draw on the sheet, and to read back what's on it. Places are [x, y], in
// the sheet's pixels.
import { setTimeout as sleep } from "node:timers/promises";

export const next_frame = tab => tab.run(() => new Promise(requestAnimationFrame));

// `paint` is given the pen of a clear canvas, and then the values. It runs in the page.
export async function open_photo(tab, width, height, paint, ...values) {
  await tab.run(`async (...values) => {
    const canvas = new OffscreenCanvas(${width}, ${height}), chosen = new DataTransfer();
    (${paint})(canvas.getContext("2d"), ...values);
    chosen.items.add(new File([await canvas.convertToBlob()], "photo.png", { type: "image/png" }));
    const field = document.querySelector("input[type=file]"), tube = document.querySelector("#tube");
    const before = tube.getAttribute("d");
    field.files = chosen.files;
    field.dispatchEvent(new Event("change", { bubbles: true }));
    while (tube.getAttribute("d") === before) await new Promise(requestAnimationFrame);
  }`, ...values);
}

export async function choose_brush(tab, tool, size, strength = 70) {
  await tab.press("Shade");
  await tab.run(settings => {
    for (const [i, slider] of document.querySelectorAll(".slider input").entries()) {
      slider.value = settings[i];
      slider.dispatchEvent(new Event("input", { bubbles: true }));
    }
  }, [size, strength]);

  await tab.press(tool);
}

export const sheet_box = tab => tab.run(() => document.querySelector("#sheet").getBoundingClientRect().toJSON());

// Each hand's events for a press, a move and a release, at a place on the screen.
export const mouse = (step, x, y) => ["Input.dispatchMouseEvent", {
  type: { press: "mousePressed", move: "mouseMoved", release: "mouseReleased" }[step],
  x, y, button: "left", buttons: step === "release" ? 0 : 1, clickCount: step === "move" ? 0 : 1,
}];

export const finger = (step, x, y) => ["Input.dispatchTouchEvent", {
  type: { press: "touchStart", move: "touchMove", release: "touchEnd" }[step],
  touchPoints: step === "release" ? [] : [{ x, y, radiusX: 22, radiusY: 22 }],
}];

// Each pace says what to wait for after sending a move. The reply comes once the page has had it.
export const slowly = reply => reply;
export const quickly = () => sleep(8);

export async function drag(tab, path, pace, hand = mouse) {
  const box = await sheet_box(tab), scale = box.width / 960;
  const send = (step, [x, y]) => tab.send(...hand(step, box.x + x * scale, box.y + y * scale));
  const replies = [];
  await send("press", path[0]);
  for (const place of path.slice(1)) {
    replies.push(send("move", place));
    await pace(replies.at(-1));
  }

  await Promise.all([...replies, send("release", path.at(-1))]);
  await next_frame(tab);
}

// The points are in the order of their places, so the line through them makes no difference.
export async function points(tab) {
  await tab.press("Points");
  await next_frame(tab);
  const dots = await tab.run(() => document.querySelector("#dots").getAttribute("d"));
  await tab.press("Tube");
  return [...dots.matchAll(/M(\d+) (\d+)/g)]
    .map(([, x, y]) => [x, y].map(units => units / 16_381))
    .sort((a, b) => a[0] - b[0] || a[1] - b[1]);
}

export const distance = (a, b) => Math.hypot(a[0] - b[0], a[1] - b[1]);
