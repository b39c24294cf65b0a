#!/usr/bin/env node
// Saves a student in one real tab while another is busy marking, which a page test can only imitate.
// Run `stet build` first.
import assert from "node:assert/strict";
import { setTimeout as sleep } from "node:timers/promises";
import { close, openTab } from "../test/chromium.mjs";

const numbers = Array.from({ length: 10_000 }, (_, at) => at + 1).join("\n");
const students = Array.from({ length: 30 }, (_, at) => ({
  name: `S${at}`,
  output: numbers + " ".repeat(at + 1),
}));
const workbook = JSON.stringify({
  exercises: [
    { id: 0, title: "Numbers", expected: numbers, students },
    { id: 1, title: "Sums", expected: "5" },
  ],
  next_id: 2,
});

try {
  const busy = await openTab();
  await busy.run(`localStorage.setItem("workbook", ${JSON.stringify(workbook)})`);
  await busy.reload();
  const other = await openTab();
  const pick = async (tab, title) => {
    await tab.click("button", "Exercises");
    await tab.click("[role=menuitemradio]", title);
  };

  await pick(other, "Sums");
  await other.click("button", "Add student");
  await other.type("student-name", "Zubaida");
  await other.type("student-output-0", "5");

  // The clicks aren't waited for, so they queue up behind the marking.
  const flips = [];
  for (let count = 0; count < 4; count++) {
    flips.push(busy.click("[role=switch]:not(:checked)"));
    await sleep(500);
  }

  await sleep(3500);
  await other.click("button", "Save");
  await Promise.all(flips);
  await sleep(2000);
  for (let round = 0; round < 2; round++) {
    await pick(busy, "Numbers");
    await pick(other, "Sums");
    assert.deepEqual(await other.texts("td .row-link"), ["Zubaida"]);
    assert.equal((await busy.texts("[role=switch]:checked")).length, 4);
    if (round === 0) await Promise.all([busy.reload(), other.reload()]);
  }

  console.log("Both tabs' work was kept.");
} finally {
  close();
}
