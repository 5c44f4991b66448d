#!/usr/bin/env node
// Presses keys whose letters aren't where an English keyboard has them.
import assert from "node:assert/strict";
import { check, finish, spark } from "./support/chromium.mjs";

const control = 2;
const shift = 8;

await check("the keys round S steer on a French keyboard", spark, async tab => {
  await tab.press("z", "KeyW");
  assert.equal(await tab.caption(), "The thread can't go that way.");
  for (const [key, code] of [["q", "KeyA"], ["x", "KeyX"], ["d", "KeyD"]]) await tab.press(key, code);
  assert.equal(await tab.cord(), "M0 0L-4 0M-4 0L-4 3M-4 3L0 3");
  assert.equal(await tab.figures(), "1 of 3, 20%");
  assert.match((await tab.texts("main")).join(""), /49 of 69 left/);
});

await check("on a German keyboard, Y steers, and Z only undoes and redoes", spark, async tab => {
  for (const [key, code, modifiers, cord] of [
    ["y", "KeyZ", 0, "M0 0L-4 3"],
    ["z", "KeyY", 0, "M0 0L-4 3"],
    ["y", "KeyZ", control, "M0 0L-4 3"],
    ["z", "KeyY", control, ""],
    ["z", "KeyY", 0, ""],
    ["Z", "KeyY", control | shift, "M0 0L-4 3"],
  ]) {
    await tab.press(key, code, modifiers);
    assert.equal(await tab.cord(), cord);
  }
});

await finish();
