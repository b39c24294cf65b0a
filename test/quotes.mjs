#!/usr/bin/env node
// Has Chromium draw the quotes in students' messages with and without their brackets. The other
// characters have to lie in the same order, and the quote has to be short and have no hidden marks.
import assert from "node:assert/strict";
import { close, entry, openTab } from "./chromium.mjs";

const rounds = Number(process.env.ROUNDS ?? 4);
const pieces = [
  ..."      ,.:/-+%$()[]!=،٫٬٪؟×°²−\u200f\t",
  ..."ثمن أحمد من Total JOD x é 1 250 12.5 ١ ٢٥٠ ۱۲".split(" ").flatMap((word) => [word, word]),
];

let seed = 1;
const below = (count) => (seed = (seed * 48271) % 2147483647) % count;
const piece = () => pieces[below(pieces.length)];

function drawExercise() {
  const lines = Array.from({ length: 10 }, () => Array.from({ length: 1 + below(10) }, piece));
  const slip = (line) => {
    const added = below(30) === 0 ? piece().repeat(500) : piece();
    return line.toSpliced(below(line.length + 1), below(2), added).join("");
  };

  const students = Array.from({ length: 20 }, (_, at) => ({ name: `S${at}`, outputs: lines.map(slip) }));
  return entry(0, "", lines.map((line) => line.join("")), students);
}

// This runs in the page. It gives each quote that's showing, and whether its order is kept.
function measureQuotes() {
  const message = document.querySelector(".message");
  const copy = message.cloneNode();
  copy.style.whiteSpace = "pre";
  message.after(copy);
  const order = (text) => {
    copy.textContent = text;
    const range = new Range();
    const middles = [...text].flatMap((character, at) => {
      if ("⟦⟧".includes(character)) return [];
      range.setStart(copy.firstChild, at);
      range.setEnd(copy.firstChild, at + 1);
      const box = range.getBoundingClientRect();
      return [box.left + box.width / 2];
    });
    return [...middles.keys()].sort((a, b) => middles[a] - middles[b]).join();
  };

  // The last line is the legend.
  const quotes = message.textContent.trim().split("\n").slice(0, -1).filter((line) => line.includes("⟦"));
  const measured = quotes.map((quote) => [quote, order(quote) === order(quote.replace(/[⟦⟧]/g, ""))]);
  copy.remove();
  return measured;
}

try {
  const tab = await openTab();
  const quotes = new Map();
  for (let round = 0; round < rounds; round++) {
    await tab.openStored(drawExercise());
    for (const language of ["English", "العربية"]) {
      await tab.click("button", language);
      for (const name of await tab.texts("td .row-link")) {
        await tab.click("td .row-link", name);
        for (const [quote, isKept] of await tab.run(`(${measureQuotes})()`)) {
          quotes.set(quote, isKept && quotes.get(quote) !== false);
        }
      }
    }
  }

  const all = [...quotes.keys()];
  const faults = {
    scrambled: all.filter((quote) => !quotes.get(quote)),
    "too long": all.filter((quote) => quote.replace(/‹.*?›/g, "?").length > 170),
    "with hidden marks": all.filter((quote) => /\p{Default_Ignorable_Code_Point}/u.test(quote)),
  };

  for (const [fault, found] of Object.entries(faults)) {
    console.log(`${found.length} of ${all.length} quotes are ${fault}`, found.slice(0, 5).map((quote) => quote.slice(0, 90)));
  }

  assert(all.length > 200 * rounds && Object.values(faults).flat().length === 0);
} finally {
  close();
}
