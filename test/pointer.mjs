#!/usr/bin/env node
// Sends the page a press whose release it never hears.
import assert from "node:assert/strict";
import { check, finish } from "./support/chromium.mjs";

// Where a point of a drawing is in the window.
function locate(tab, drawing, x, y) {
  return tab.run((drawing, x, y) => {
    const point = new DOMPoint(x, y).matrixTransform(document.querySelector(drawing).getScreenCTM());
    return { x: point.x, y: point.y };
  }, drawing, x, y);
}

// A mouse that goes through the browser, which captures the pointer and makes the clicks.
async function realMouse(tab, step, drawing, x, y) {
  const [type, buttons] = {
    press: ["mousePressed", 1],
    drag: ["mouseMoved", 1],
    hover: ["mouseMoved", 0],
    release: ["mouseReleased", 0],
  }[step];
  const button = step === "hover" ? "none" : "left";
  const point = await locate(tab, drawing, x, y);
  await tab.send("Input.dispatchMouseEvent", { type, button, buttons, clickCount: 1, ...point });
}

async function openStudio(tab) {
  await tab.clickButton("Dye your own");
  await tab.run(async () => {
    await Promise.all(document.querySelector("dialog").getAnimations().map(it => it.finished));
  });
}

const painted = tab => tab.attribute("#grid .cells-indigo", "d");

await check("a mouse with no button down winds nothing, and can then click", "eye", async tab => {
  await realMouse(tab, "press", "#frame", 0, 0);
  for (const [x, y] of [[-4, 0], [0, 3]]) await realMouse(tab, "hover", "#frame", x, y);
  assert.equal(await tab.cord(), "");
  for (const step of ["hover", "press", "release"]) await realMouse(tab, step, "#frame", -4, 0);
  assert.equal(await tab.cord(), "M0 0L-4 0");
});

await check("a mouse with no button down paints nothing", "eye", async tab => {
  await openStudio(tab);
  await realMouse(tab, "press", "#grid", 19.5, 19.5);
  for (const y of [22.5, 28.5]) await realMouse(tab, "hover", "#grid", 19.5, y);
  assert.equal(await painted(tab), "M18 18h3v3h-3z");
});

await finish();
