#!/usr/bin/env node
// Saves a student in one real tab while another is busy marking, which a page test can only imitate.
// Run `stet build` first.
import assert from "node:assert/strict";
import { spawn } from "node:child_process";
import { existsSync, mkdtempSync, readFileSync, rmSync } from "node:fs";
import { createServer } from "node:http";
import { tmpdir } from "node:os";
import { extname, join } from "node:path";
import { setTimeout as sleep } from "node:timers/promises";

const site = process.env.SITE ?? "site/tmp/site";
const types = { ".html": "text/html", ".js": "text/javascript", ".css": "text/css" };
const server = createServer((request, response) => {
  const file = join(site, request.url === "/" ? "index.html" : request.url);
  if (!existsSync(file)) return response.writeHead(404).end();
  response.writeHead(200, { "content-type": types[extname(file)] ?? "" }).end(readFileSync(file));
}).listen(0, "127.0.0.1");

const profile = mkdtempSync(join(tmpdir(), "busy-tab-"));
const browser = spawn(
  process.env.CHROME_PATH ?? "chromium",
  ["--headless", "--no-sandbox", "--remote-debugging-pipe", `--user-data-dir=${profile}`],
  { stdio: ["ignore", "ignore", "ignore", "pipe", "pipe"], timeout: 300_000 },
);

const replies = [];
let unread = "";
browser.stdio[4].setEncoding("utf8").on("data", (chunk) => {
  const messages = (unread + chunk).split("\0");
  unread = messages.pop();
  for (const message of messages.map((text) => JSON.parse(text))) replies[message.id]?.(message);
});

function send(method, params, sessionId) {
  return new Promise((resolve) => {
    const id = replies.push((message) => resolve(message.result)) - 1;
    browser.stdio[3].write(JSON.stringify({ id, method, params, sessionId }) + "\0");
  });
}

async function openTab() {
  const url = `http://127.0.0.1:${server.address().port}/`;
  const { targetId } = await send("Target.createTarget", { url, newWindow: true });
  const { sessionId } = await send("Target.attachToTarget", { targetId, flatten: true });
  const run = async (expression) =>
    (await send("Runtime.evaluate", { expression, returnByValue: true }, sessionId))?.result.value;
  const all = (selector) => `[...document.querySelectorAll(${JSON.stringify(selector)})]`;
  const loaded = async () => {
    do await sleep(500);
    while (!(await run(`${all(".roster")}.length`)));
  };

  await loaded();
  return {
    run,
    texts: (selector) => run(`${all(selector)}.map(it => it.textContent.trim())`),
    click: (selector, text = "") =>
      run(`${all(selector)}.find(it => !"${text}" || it.textContent.trim() == "${text}").click()`),
    type: (id, text) =>
      run(`document.getElementById("${id}").focus(); document.execCommand("insertText", false, "${text}")`),
    reload: () => send("Page.reload", {}, sessionId).then(loaded),
  };
}

const numbers = Array.from({ length: 10_000 }, (_, at) => at + 1).join("\n");
const students = Array.from({ length: 30 }, (_, at) => ({
  name: `S${at}`,
  output: numbers + " ".repeat(at + 1),
}));
const workbook = JSON.stringify({
  exercises: [
    { id: 0, title: "Numbers", expected: numbers, students },
    { id: 1, title: "Sums", expected: "5" },
  ],
  next_id: 2,
});

try {
  await sleep(100);
  const busy = await openTab();
  await busy.run(`localStorage.setItem("workbook", ${JSON.stringify(workbook)})`);
  await busy.reload();
  const other = await openTab();
  const pick = async (tab, title) => {
    await tab.click("button", "Exercises");
    await tab.click("[role=menuitemradio]", title);
  };

  await pick(other, "Sums");
  await other.click("button", "Add student");
  await other.type("student-name", "Zubaida");
  await other.type("student-output-0", "5");

  // The clicks aren't waited for, so they queue up behind the marking.
  const flips = [];
  for (let count = 0; count < 4; count++) {
    flips.push(busy.click("[role=switch]:not(:checked)"));
    await sleep(500);
  }

  await sleep(3500);
  await other.click("button", "Save");
  await Promise.all(flips);
  await sleep(2000);
  for (let round = 0; round < 2; round++) {
    await pick(busy, "Numbers");
    await pick(other, "Sums");
    assert.deepEqual(await other.texts("td .row-link"), ["Zubaida"]);
    assert.equal((await busy.texts("[role=switch]:checked")).length, 4);
    if (round === 0) await Promise.all([busy.reload(), other.reload()]);
  }

  console.log("Both tabs' work was kept.");
} finally {
  server.close();
  send("Browser.close");
  browser.on("exit", () => rmSync(profile, { recursive: true, force: true, maxRetries: 5 }));
}
