// Serves the built site and drives it in Chromium, for the scripts here and in slow/.
import { spawn } from "node:child_process";
import { existsSync, mkdtempSync, readFileSync, rmSync } from "node:fs";
import { createServer } from "node:http";
import { tmpdir } from "node:os";
import { extname, join } from "node:path";
import { setTimeout as sleep } from "node:timers/promises";

const site = process.env.SITE ?? "site/tmp/site";
const types = { ".html": "text/html", ".js": "text/javascript", ".css": "text/css" };
const server = createServer((request, response) => {
  const file = join(site, request.url === "/" ? "index.html" : request.url);
  if (!existsSync(file)) return response.writeHead(404).end();
  response.writeHead(200, { "content-type": types[extname(file)] ?? "" }).end(readFileSync(file));
});
const listening = new Promise((resolve) => server.listen(0, "127.0.0.1", resolve));

const profile = mkdtempSync(join(tmpdir(), "marking-aid-"));
const browser = spawn(
  process.env.CHROME_PATH ?? "chromium",
  ["--headless", "--no-sandbox", "--remote-debugging-pipe", `--user-data-dir=${profile}`],
  { stdio: ["ignore", "ignore", "ignore", "pipe", "pipe"], timeout: 300_000 },
);

browser.on("exit", (code) => {
  rmSync(profile, { recursive: true, force: true, maxRetries: 10 });
  if (server.listening) throw new Error(`Chromium stopped early, with code ${code}`);
});

const replies = [];
let unread = "";
browser.stdio[4].setEncoding("utf8").on("data", (chunk) => {
  const messages = (unread + chunk).split("\0");
  unread = messages.pop();
  for (const message of messages.map((text) => JSON.parse(text))) replies[message.id]?.(message);
});

function send(method, params, sessionId) {
  return new Promise((resolve) => {
    const id = replies.push((message) => resolve(message.result)) - 1;
    browser.stdio[3].write(JSON.stringify({ id, method, params, sessionId }) + "\0");
  });
}

export async function openTab() {
  await listening;
  const url = `http://127.0.0.1:${server.address().port}/`;
  const { targetId } = await send("Target.createTarget", { url, newWindow: true });
  const { sessionId } = await send("Target.attachToTarget", { targetId, flatten: true });
  const run = async (expression) => {
    const reply = await send("Runtime.evaluate", { expression, returnByValue: true }, sessionId);
    if (reply?.exceptionDetails) throw new Error(`This failed in the page: ${expression.slice(0, 200)}`);
    return reply?.result.value;
  };

  const all = (selector) => `[...document.querySelectorAll(${JSON.stringify(selector)})]`;
  const loaded = async () => {
    do await sleep(500);
    while (!(await run(`${all(".roster")}.length`)));
  };

  const click = (selector, text = "") =>
    run(`${all(selector)}.find(it => !"${text}" || it.textContent.trim() == "${text}").click()`);
  const reload = () => send("Page.reload", {}, sessionId).then(loaded);

  await loaded();
  return {
    run,
    click,
    reload,
    texts: (selector) => run(`${all(selector)}.map(it => it.textContent.trim())`),
    type: (id, text) =>
      run(`document.getElementById("${id}").focus(); document.execCommand("insertText", false, "${text}")`),
    async pick(title) {
      await click("button", "Exercises");
      await click("[role=menuitemradio]", title);
    },

    // Opens the page again with just these values in the storage, under their keys.
    async openStored(stored) {
      await run("localStorage.clear()");
      for (const [key, value] of Object.entries(stored)) {
        await run(`localStorage.setItem("${key}", ${JSON.stringify(JSON.stringify(value))})`);
      }

      await reload();
    },
  };
}

// An exercise as the page saves it today. It has a test for each expected output, and each student
// has a name and a list of outputs.
export function entry(id, title, expected, students) {
  const exercise = {
    stet_version: 2,
    id,
    title,
    tests: expected.map((text, id) => ({ id, expected: text })),
    next_test_id: expected.length,
    students: students.map(({ name, outputs }) => ({ stet_version: 2, name, outputs: [...outputs.entries()] })),
  };

  return { [`exercise/${id}`]: { exercise } };
}

export function close() {
  server.close();
  send("Browser.close");
}
