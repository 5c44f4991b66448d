#!/usr/bin/env node
// Renames a pattern while the browser's real storage is all but full.
import assert from "node:assert/strict";
import { check, finish, spark } from "./support/chromium.mjs";

const shawl = "Grandmother's best shawl";
const named = name => spark.replace("Spark", name);

// Leaves Spark with a cloth, a wound row and two lines of chalk.
async function workOnSpark(tab) {
  await tab.wind([[-4, 0], [-4, 3], [0, 3], [13, 3], [13, 6], [9, 6], [-4, 6], [-4, 9], [0, 9]]);
  for (const label of ["Weave the cloth", "Back to the frame"]) await tab.clickButton(label);
  await tab.wind([[9, 3]]);
}

function leaveRoom(tab, room) {
  return tab.run(room => {
    localStorage.filler = "";
    const used = Object.entries(localStorage).flat().join("").length;
    localStorage.filler = "x".repeat(5 * 1024 * 1024 - used - room);
  }, room);
}

// Returns false if the page says that the name couldn't be saved.
async function rename(tab, name) {
  await tab.clickButton("Rename");
  await tab.run(() => document.querySelector("dialog input").select());
  await tab.send("Input.insertText", { text: name });
  await tab.clickButton("Save");
  const [said] = await tab.texts("dialog [role=status]");
  if (said === undefined) return true;
  assert.match(said, /couldn't be saved/);
  await tab.clickButton("Cancel");
  return false;
}

async function shown(tab) {
  return {
    id: await tab.run(() => new URLSearchParams(location.search).get("pattern")),
    figures: await tab.figures(),
    chalk: [await tab.attribute(".for-row-1 .dots", "d"), await tab.attribute(".for-row-2 .dots", "d")],
    book: (await tab.texts(".shelf strong, .shelf small")).slice(24),
  };
}

for (const room of [0, 25, 45, 200]) {
  await check(`Spark keeps all its work with room for ${room} characters`, spark, async tab => {
    const workUnder = name => ({
      id: named(name),
      figures: "1 of 3, 20%",
      chalk: ["M9 3L13 3L13 6L9 6", "M0 6L-4 6L-4 9L0 9"],
      book: [name, "Woven, 100%"],
    });

    await workOnSpark(tab);
    await leaveRoom(tab, room);
    const name = (await rename(tab, shawl)) ? shawl : "Spark";
    assert.deepEqual(await shown(tab), workUnder(name));
    await tab.visit(named(name));
    assert.deepEqual(await shown(tab), workUnder(name));

    // The name is 19 characters longer, and is saved three times.
    assert.equal(name, room < 57 ? "Spark" : shawl);
    await tab.run(() => localStorage.removeItem("filler"));
    assert.ok(await rename(tab, shawl));
    await tab.visit(named(shawl));
    assert.deepEqual(await shown(tab), workUnder(shawl));
  });
}

// Puts Spark's saved work under another name, in storage that holds nothing else.
async function startAs(tab, saved, name, twin) {
  await tab.run((saved, from, to, twin) => {
    localStorage.clear();
    for (const [slot, work] of Object.entries(saved)) {
      const emptyTwin = twin && slot === "windings" ? { [twin]: [] } : {};
      localStorage[slot] = JSON.stringify({ [to]: work[from], ...emptyTwin });
    }
  }, saved, spark, named(name), twin);
  await tab.visit(named(name));
}

function stored(tab) {
  return tab.run(() => Object.fromEntries(["windings", "chalk", "cloths"].map(it => [it, JSON.parse(localStorage[it])])));
}

// Chalks a peg and winds one, when there's no room to save either.
async function workUnsaved(tab) {
  await tab.press("s");
  await tab.press("Backspace", "Backspace");
  await leaveRoom(tab, 0);
  for (const key of "asd") await tab.press(key);
}

await check("however little room is left, a renaming is saved whole or not at all", spark, async tab => {
  await workOnSpark(tab);
  const saved = await stored(tab);
  for (const [from, to] of [["Spark", shawl], [shawl, "Spark"]]) {
    for (const situation of ["plain", "an empty twin", "unsaved work"]) {
      for (const room of [0, 20, 40, 60, 90]) {
        const where = `from ${from}, with ${situation} and room for ${room}`;
        await startAs(tab, saved, from, situation === "an empty twin" && named(to));
        if (situation === "unsaved work") await workUnsaved(tab);
        await leaveRoom(tab, room);
        const before = await shown(tab);
        const isRenamed = await rename(tab, to);
        const after = isRenamed ? { ...before, id: named(to), book: [to, "Woven, 100%"] } : before;
        assert.deepEqual(await shown(tab), after, `the page changed, ${where}`);
        for (const [slot, work] of Object.entries(await stored(tab))) {
          const ids = Object.keys(work).filter(id => work[id].length !== 0);
          assert.deepEqual(ids, [after.id], `${slot} has the wrong name, ${where}`);
        }

        assert.ok(isRenamed || room < 90, `it was refused, ${where}`);
        if (!isRenamed && situation === "unsaved work") continue;
        await tab.visit(after.id);
        assert.deepEqual(await shown(tab), after, `a reload changed it, ${where}`);
      }
    }
  }
});

await finish();
