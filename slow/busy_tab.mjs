#!/usr/bin/env node
// Saves a student in one real tab while another is busy marking, which a page test can only imitate.
// Run `stet build` first.
import assert from "node:assert/strict";
import { setTimeout as sleep } from "node:timers/promises";
import { close, entry, openTab } from "../test/chromium.mjs";

const numbers = Array.from({ length: 10_000 }, (_, at) => at + 1).join("\n");
const students = Array.from({ length: 30 }, (_, at) => ({
  name: `S${at}`,
  outputs: [numbers + " ".repeat(at + 1)],
}));

try {
  const busy = await openTab();
  await busy.openStored({ ...entry(0, "Numbers", [numbers], students), ...entry(1, "Sums", ["5"], []) });
  const other = await openTab();
  await other.pick("Sums");
  await other.click("button", "Add student");
  await other.type("student-name", "Zubaida");
  await other.type("student-output-0", "5");

  // The clicks aren't waited for, so they queue up behind the marking.
  const flips = [];
  for (let count = 0; count < 4; count++) {
    flips.push(busy.click("[role=switch]:not(:checked)"));
    await sleep(500);
  }

  await sleep(3500);
  await other.click("button", "Save");
  await Promise.all(flips);
  await sleep(2000);
  for (let round = 0; round < 2; round++) {
    await busy.pick("Numbers");
    await other.pick("Sums");
    assert.deepEqual(await other.texts("td .row-link"), ["Zubaida"]);
    assert.equal((await busy.texts("[role=switch]:checked")).length, 4);
    if (round === 0) await Promise.all([busy.reload(), other.reload()]);
  }

  console.log("Both tabs' work was kept.");
} finally {
  close();
}
