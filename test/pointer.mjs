#!/usr/bin/env node
// Sends the page a press whose release it never hears.
import assert from "node:assert/strict";
import { check, finish } from "./support/chromium.mjs";

// Where a point of a drawing is in the window.
function locate(tab, drawing, x, y) {
  return tab.run((drawing, x, y) => {
    const point = new DOMPoint(x, y).matrixTransform(document.querySelector(drawing).getScreenCTM());
    return { x: point.x, y: point.y };
  }, drawing, x, y);
}

// A mouse that goes through the browser, which captures the pointer and makes the clicks.
async function realMouse(tab, step, drawing, x, y) {
  const [type, buttons] = {
    press: ["mousePressed", 1],
    drag: ["mouseMoved", 1],
    hover: ["mouseMoved", 0],
    release: ["mouseReleased", 0],
  }[step];
  const button = step === "hover" ? "none" : "left";
  const point = await locate(tab, drawing, x, y);
  await tab.send("Input.dispatchMouseEvent", { type, button, buttons, clickCount: 1, ...point });
}

// Events that are made up in the page, as any kind of pointer. They report no pressure.
const madeUp = (pointerType, pointerId) => async (tab, step, drawing, x, y) => {
  const type = { press: "pointerdown", release: "pointerup" }[step] ?? "pointermove";
  const buttons = step === "press" || step === "drag" ? 1 : 0;
  await tab.run((type, options, { x, y }) => {
    const event = new PointerEvent(type, { ...options, clientX: x, clientY: y, bubbles: true });
    document.elementFromPoint(x, y).dispatchEvent(event);
  }, type, { pointerType, pointerId, buttons }, await locate(tab, drawing, x, y));
};

async function openStudio(tab) {
  await tab.clickButton("Dye your own");
  await tab.run(async () => {
    await Promise.all(document.querySelector("dialog").getAnimations().map(it => it.finished));
  });
}

const painted = tab => tab.attribute("#grid .cells-indigo", "d");

await check("a mouse with no button down winds nothing, and can then click", "eye", async tab => {
  await realMouse(tab, "press", "#frame", 0, 0);
  for (const [x, y] of [[-4, 0], [0, 3]]) await realMouse(tab, "hover", "#frame", x, y);
  assert.equal(await tab.cord(), "");
  for (const step of ["hover", "press", "release"]) await realMouse(tab, step, "#frame", -4, 0);
  assert.equal(await tab.cord(), "M0 0L-4 0");
});

await check("a mouse with no button down paints nothing", "eye", async tab => {
  await openStudio(tab);
  await realMouse(tab, "press", "#grid", 19.5, 19.5);
  for (const y of [22.5, 28.5]) await realMouse(tab, "hover", "#grid", 19.5, y);
  assert.equal(await painted(tab), "M18 18h3v3h-3z");
});

// Each thing that can be dragged, with three points on it and one that's off it. `partway` is what a
// drag to the second point leaves, and `whole` what one that goes on to the third does.
const surfaces = [
  {
    drawing: "#frame",
    points: [[0, 0], [-4, 0], [0, 3]],
    outside: [0, -6],
    read: tab => tab.cord(),
    partway: "M0 0L-4 0",
    whole: "M0 0L-4 0M-4 0L0 3",
  },
  {
    drawing: "#grid",
    open: openStudio,
    points: [[19.5, 19.5], [19.5, 22.5], [19.5, 25.5]],
    outside: [19.5, -2],
    read: painted,
    partway: "M18 18h3v3h-3zM18 21h3v3h-3z",
    whole: "M18 18h3v3h-3zM18 21h3v3h-3zM18 24h3v3h-3z",
  },
];

for (const { drawing, open, points: [first, second, third], outside, read, partway, whole } of surfaces) {
  const dragPartway = async (tab, pointer) => {
    await open?.(tab);
    await pointer(tab, "press", drawing, ...first);
    await pointer(tab, "drag", drawing, ...second);
    assert.equal(await read(tab), partway);
  };

  for (const [kind, mouse] of [["real", realMouse], ["made-up", madeUp("mouse", 1)]]) {
    for (const point of [third, outside]) {
      await check(`a ${kind} mouse that hovers at ${point} ends its drag on ${drawing}`, "eye", async tab => {
        await dragPartway(tab, mouse);
        await mouse(tab, "hover", drawing, ...point);
        assert.deepEqual(await tab.texts(".in-hand, .still"), []);

        // It's over for good, though a button is down again when the mouse comes by.
        for (const step of ["drag", "release"]) await mouse(tab, step, drawing, ...third);
        assert.equal(await read(tab), partway);
      });
    }
  }

  for (const kind of ["touch", "pen"]) {
    await check(`a ${kind} drag on ${drawing} goes on, whatever buttons it or a mouse has`, "eye", async tab => {
      await dragPartway(tab, madeUp(kind, 2));
      await realMouse(tab, "hover", drawing, ...first);
      await madeUp(kind, 2)(tab, "hover", drawing, ...third);
      assert.equal(await read(tab), whole);
    });
  }
}

await finish();
