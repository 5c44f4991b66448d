#!/usr/bin/env node
// Presses keys whose letters aren't where an English keyboard has them.
import assert from "node:assert/strict";
import { check, finish, spark } from "./support/chromium.mjs";

const control = 2;
const shift = 8;

await check("the keys round S steer on a French keyboard", spark, async tab => {
  await tab.press("z", "KeyW");
  assert.equal(await tab.caption(), "The thread can't go that way.");
  for (const [key, code] of [["q", "KeyA"], ["x", "KeyX"], ["d", "KeyD"]]) await tab.press(key, code);
  assert.equal(await tab.cord(), "M0 0L-4 0M-4 0L-4 3M-4 3L0 3");
  assert.equal(await tab.figures(), "1 of 3, 20%");
  assert.match((await tab.texts("main")).join(""), /49 of 69 left/);
});

await check("on a German keyboard, Y steers, and Z only undoes and redoes", spark, async tab => {
  for (const [key, code, modifiers, cord] of [
    ["y", "KeyZ", 0, "M0 0L-4 3"],
    ["z", "KeyY", 0, "M0 0L-4 3"],
    ["y", "KeyZ", control, "M0 0L-4 3"],
    ["z", "KeyY", control, ""],
    ["z", "KeyY", 0, ""],
    ["Z", "KeyY", control | shift, "M0 0L-4 3"],
  ]) {
    await tab.press(key, code, modifiers);
    assert.equal(await tab.cord(), cord);
  }
});

await check("a key with no place goes by its letter, and Backspace works from any", spark, async tab => {
  await tab.press("a", "");
  assert.equal(await tab.cord(), "M0 0L-4 0");
  await tab.press("Backspace", "CapsLock");
  assert.equal(await tab.cord(), "");
});

// The three rows of letter keys, from left to right.
const layouts = {
  English: "qwertyuiop asdfghjkl; zxcvbnm,./",
  French: "azertyuiop qsdfghjklm wxcvbn,;:!",
  German: "qwertzuiop asdfghjklö yxcvbnm,.-",
  Dvorak: "',.pyfgcrl aoeuidhtns ;qjkxbmwvz",
  Russian: "йцукенгшщз фывапролдж ячсмитьбю.",
};
const signs = { ";": "Semicolon", ",": "Comma", ".": "Period", "/": "Slash" };

// The idle keys, then a move in each direction, and then chalk, a hint and Follow the chalk.
const typed = "rtyuiopgjkl;vbnm,./" + "azcedxxqxxzw" + "szwcshf";

let inEnglish;
for (const [language, letters] of Object.entries(layouts)) {
  await check(`each key does on a ${language} keyboard what its place does in English`, "eye", async tab => {
    const seen = [];
    for (const english of typed) {
      await tab.press(letters[layouts.English.indexOf(english)], signs[english] ?? `Key${english.toUpperCase()}`);
      seen.push(`${english}: ${await tab.cord()} ${await tab.caption()}`);
    }

    inEnglish ??= seen;
    assert.deepEqual(seen, inEnglish);
  });
}

await finish();
