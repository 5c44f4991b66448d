#!/usr/bin/env node
// Times the Hint key on the built page, on motifs of the largest size.
import assert from "node:assert/strict";
import { check, finish, peg } from "./support/chromium.mjs";

const borders = `knotty_${"i".repeat(13)}-${`${".".repeat(13)}-`.repeat(11)}${"i".repeat(13)}_Borders`;
const flashing = ".peg:has(.beacon)";

async function askForHint(tab) {
  const asked = performance.now();
  await tab.press("h");
  const caption = await tab.caption();
  const took = Math.round(performance.now() - asked);
  assert.ok(took < 1000, `a hint took ${took} ms`);
  assert.equal((await tab.texts(flashing)).length, 1);
  return caption;
}

async function followHints(tab) {
  for (let taken = 0; !(await tab.figures()).endsWith(" 100%"); taken++) {
    assert.ok(taken < 100, "the hints don't end");
    await askForHint(tab);
    await tab.activate(flashing);
  }
}

await check("a hint is prompt after each blank row of Borders, and leads to 100%", borders, async tab => {
  await tab.wind([[-4, 0], [-4, 3], [-8, 6], [-8, 3], [-4, 6], [0, 3]]);
  assert.match(await askForHint(tab), /^Try the flashing peg/);
  for (let row = 2; row <= 12; row++) {
    await tab.press("x");
    await askForHint(tab);
  }

  assert.equal(await tab.figures(), "12 of 13, 50%");
  assert.match(await tab.caption(), /Choose the flashing peg to unwind to it\.$/);
  await followHints(tab);
});

// This ends with the slowest of 38,000 hints on random motifs, for a player who roams on blank rows.
const roamed = "knotty_iig-...-mgm-...-...-iii-...-...-...-...-mim-gom-ioi_Roamed";
await check("a hint is prompt after every move of a winding that roams", roamed, async tab => {
  for (const [x, y] of [
    [-4, 0], [-4, 3], [-8, 6], [-4, 6], [0, 3], [9, 6], [-4, 9], [-4, 15], [-4, 18], [-4, 21], [-4, 24],
    [-8, 24], [-8, 21], [-8, 18], [-8, 15], [0, 9], [9, 12], [0, 15], [13, 12], [17, 15], [21, 15],
    [21, 18], [13, 18], [9, 18], [0, 21], [9, 24], [0, 27], [9, 30], [0, 33], [9, 36], [0, 39],
  ]) {
    await tab.activate(peg(x, y));
    await askForHint(tab);
  }

  assert.equal(await tab.figures(), "10 of 13, 50%");
  await followHints(tab);
});

await finish();
