#!/usr/bin/env node
// Checks that each printed heading of the results is on the same sheet as what it heads. A page test
// isn't split into sheets, so this has Chromium print the built site to PDFs. It slides the results
// down the paper a step at a time, so that each heading in turn comes to the foot of a sheet.
import assert from "node:assert/strict";
import { spawn } from "node:child_process";
import { once } from "node:events";
import { existsSync, mkdtempSync, readFileSync, rmSync } from "node:fs";
import { createServer } from "node:http";
import { tmpdir } from "node:os";
import { join } from "node:path";

const a4 = { paperWidth: 8.27, paperHeight: 11.69 };

// In pixels. The step is less than a heading's height, and the last is more than a sheet down.
const shifts = Array.from({ length: 46 }, (_, step) => step * 25);

// A tiny part in each of the 27 places inside, and one at the front's center.
const places = Array.from({ length: 27 }, (_, at) => ({
  inside: { across: at % 3, down: Math.floor(at / 3) % 3, back: Math.floor(at / 9) },
})).concat({ outside: ["front", { column: 1, row: 1 }] });
const parts = places.map((place, at) => ({ numeral: 12 + 2 * at, name: `pin ${at}`, place, is_small: true }));
const longJob = { title: "gadget", features: { all: parts } };

// These three run in the page.
async function showJob(job, figures) {
  const until = async (isReady) => {
    while (!isReady()) await new Promise((resolve) => setTimeout(resolve, 50));
  };

  await until(() => document.querySelector(".caption"));
  if (job) {
    const chosen = new DataTransfer();
    chosen.items.add(new File([JSON.stringify(job)], "job.json"));
    const field = document.querySelector("input[type=file]");
    field.files = chosen.files;
    field.dispatchEvent(new Event("change", { bubbles: true }));
  }

  await until(() => document.querySelectorAll(".caption").length == figures);
}

// A PDF says which sheet each link's target is on, so this links to each heading and its first row.
function linkHeadings() {
  return [...document.querySelectorAll(".results > section > header h2")].map((heading, at) => {
    const row = heading.closest("section").querySelector("li, tbody td, .kind");
    row.id = `row-${at}`;
    for (const target of [heading, row]) {
      document.body.prepend(Object.assign(document.createElement("a"), { href: `#${target.id}` }));
    }

    return { title: heading.textContent, heading: heading.id, row: row.id };
  });
}

function shiftResults(pixels) {
  document.querySelector(".results").style.paddingTop = `${pixels}px`;
}

function sheetOf(pdf, id) {
  const found = pdf.match(new RegExp(`/${id} \\[(\\d+) 0 R`));
  assert(found, `the PDF doesn't say where ${id} is`);
  return found[1];
}

const server = createServer((request, response) => {
  const file = join(process.env.SITE, request.url == "/" ? "index.html" : request.url);
  if (!existsSync(file)) return response.writeHead(404).end();
  response.setHeader("content-type", file.endsWith(".js") ? "text/javascript" : "text/html");
  response.end(readFileSync(file));
}).listen(0, "127.0.0.1");
await once(server, "listening");

// Chromium's own sandbox doesn't start for root, and it only opens this site.
const profile = mkdtempSync(join(tmpdir(), "page-breaks-"));
const chromium = spawn(
  process.env.CHROME_PATH ?? "chromium",
  ["--headless", "--no-sandbox", "--remote-debugging-pipe", `--user-data-dir=${profile}`],
  { stdio: ["ignore", "ignore", "ignore", "pipe", "pipe"], timeout: 480_000 },
);
const exited = once(chromium, "exit");

// Chromium takes commands on one pipe, and answers on another. Each message ends with a zero byte.
let lastId = 0, unread = "", session;
chromium.stdio[4].setEncoding("utf8").on("data", (text) => {
  const messages = (unread + text).split("\0");
  unread = messages.pop();
  for (const message of messages.map((it) => JSON.parse(it))) {
    chromium.emit(message.method ?? `reply ${message.id}`, message);
  }
});

async function next(event) {
  const [message] = await Promise.race([once(chromium, event), exited]);
  assert(message instanceof Object && !message.error, `Chromium gave ${JSON.stringify(message)}`);
  return message.result;
}

function send(method, params) {
  chromium.stdio[3].write(`${JSON.stringify({ id: ++lastId, method, params, sessionId: session })}\0`);
  return next(`reply ${lastId}`);
}

async function inPage(code, ...values) {
  const expression = `(${code})(...${JSON.stringify(values)})`;
  const reply = await send("Runtime.evaluate", { expression, awaitPromise: true, returnByValue: true });
  assert(!reply.exceptionDetails, reply.result.description);
  return reply.result.value;
}

try {
  const { targetId } = await send("Target.createTarget", { url: "about:blank" });
  session = (await send("Target.attachToTarget", { targetId, flatten: true })).sessionId;
  await send("Page.enable");
  const address = `http://127.0.0.1:${server.address().port}/`;
  await Promise.all([next("Page.loadEventFired"), send("Page.navigate", { url: address })]);

  for (const [job, figures] of [[null, 7], [longJob, 33]]) {
    await inPage(showJob, job, figures);
    const sections = await inPage(linkHeadings);
    assert.deepEqual(
      sections.map((it) => it.title),
      ["Figure list", "Views left out", "Where each feature is shown", "Estimate"],
    );

    for (const pixels of shifts) {
      await inPage(shiftResults, pixels);
      const pdf = Buffer.from((await send("Page.printToPDF", a4)).data, "base64").toString("latin1");
      for (const { title, heading, row } of sections) {
        assert(
          sheetOf(pdf, heading) == sheetOf(pdf, row),
          `With ${figures} figures, ${pixels} px down, "${title}" is stranded at the foot of a sheet.`,
        );
      }
    }
  }
} finally {
  chromium.kill();
  await exited;
  server.close();
  rmSync(profile, { recursive: true, force: true, maxRetries: 10 });
}
