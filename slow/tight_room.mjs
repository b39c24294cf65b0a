#!/usr/bin/env node
// A busy tab may write to room that another tab has just taken. Chromium then undoes that write, and
// doesn't tell the page. Nothing may be lost by that without a warning. Run `stet build` first.
import assert from "node:assert/strict";
import { setTimeout as sleep } from "node:timers/promises";
import { close, openTab } from "../test/chromium.mjs";

// Arabic takes the most room, and with no expected output nothing has to be marked.
const exercise = (id, title, size) => ({ id, title, students: [{ name: "Amal", output: "م".repeat(size) }] });

// The first tab does its step at the end of a long task, during which the second does its own.
async function atOnce(busy, busyStep, other, otherStep) {
  const done = busy.run(`for (const end = Date.now() + 4000; Date.now() < end;); ${busyStep}`);
  await sleep(500);
  await other.run(otherStep);
  await done;
  await sleep(5000);
}

const flip = `document.querySelector("[role=switch]").click()`;
const paste = `{
  const field = document.getElementById("exercise-title");
  field.value += "م".repeat(1_200_000);
  field.dispatchEvent(new Event("input", { bubbles: true }));
}`;

try {
  const busy = await openTab();

  // They start in the old workbook, so that the move out of it is short of room too.
  await busy.openStored({ workbook: { exercises: [exercise(0, "A", 1_000_000), exercise(1, "B", 2_200_000)] } });
  const other = await openTab();
  await other.pick("B");

  // These are the first changes to each exercise, and there's no room for both of them twice.
  await atOnce(busy, flip, other, flip);
  const fresh = await openTab();
  await fresh.click("button", "Exercises");
  assert.deepEqual(await fresh.texts("[role=menuitemradio]"), ["A", "B"]);
  await fresh.reload();
  for (const title of ["A", "B"]) {
    await fresh.pick(title);
    assert.deepEqual(await fresh.texts("td .row-link"), ["Amal"]);
    assert.equal((await fresh.texts("[role=switch]:checked")).length, 1);
  }

  // There's room for just one of these, until the other tab removes an output.
  await atOnce(busy, paste, other, paste);
  assert.match((await busy.texts("[role=alert]")).join(), /aren't saved/);
  await other.click(`[aria-label="Remove Amal"]`);
  await sleep(5000);
  assert.deepEqual(await busy.texts("[role=alert]"), []);
  const last = await openTab();
  await last.click("button", "Exercises");
  await last.click("[role=menuitemradio]");
  assert.deepEqual(await last.texts("td .row-link"), ["Amal"]);
  assert.equal(await last.run(`document.getElementById("exercise-title").value.length`), 1_200_001);
  console.log("Nothing was lost.");
} finally {
  close();
}
