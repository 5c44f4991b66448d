#!/usr/bin/env node
// Times the Hint key on the built page, on motifs of the largest size.
import assert from "node:assert/strict";
import { check, finish, peg } from "./support/chromium.mjs";

const borders = `knotty_${"i".repeat(13)}-${`${".".repeat(13)}-`.repeat(11)}${"i".repeat(13)}_Borders`;
const flashing = ".peg:has(.beacon)";

async function askForHint(tab) {
  const asked = performance.now();
  await tab.press("h");
  const caption = await tab.caption();
  const took = Math.round(performance.now() - asked);
  assert.ok(took < 1000, `a hint took ${took} ms`);
  assert.equal((await tab.texts(flashing)).length, 1);
  return caption;
}

async function followHints(tab) {
  for (let taken = 0; !(await tab.figures()).endsWith(" 100%"); taken++) {
    assert.ok(taken < 100, "the hints don't end");
    await askForHint(tab);
    await tab.activate(flashing);
  }
}

await check("a hint is prompt after each blank row of Borders, and leads to 100%", borders, async tab => {
  for (const [x, y] of [[-4, 0], [-4, 3], [-8, 6], [-8, 3], [-4, 6], [0, 3]]) await tab.activate(peg(x, y));
  assert.match(await askForHint(tab), /^Try the flashing peg/);
  for (let row = 2; row <= 12; row++) {
    await tab.press("x");
    await askForHint(tab);
  }

  assert.equal(await tab.figures(), "12 of 13, 50%");
  assert.match(await tab.caption(), /Choose the flashing peg to unwind to it\.$/);
  await followHints(tab);
});

await finish();
