// Serves the built site and drives Chromium, for the scripts that check what a page test can't see.
import assert from "node:assert/strict";
import { spawn } from "node:child_process";
import { once } from "node:events";
import { existsSync, mkdtempSync, readFileSync, rmSync } from "node:fs";
import { createServer } from "node:http";
import { tmpdir } from "node:os";
import { join } from "node:path";

const server = createServer((request, response) => {
  const file = join(process.env.SITE, request.url == "/" ? "index.html" : request.url);
  if (!existsSync(file)) return response.writeHead(404).end();
  response.setHeader("content-type", file.endsWith(".js") ? "text/javascript" : "text/html");
  response.end(readFileSync(file));
}).listen(0, "127.0.0.1");
await once(server, "listening");

// Chromium's own sandbox doesn't start for root, and it only opens this site.
const profile = mkdtempSync(join(tmpdir(), "which-views-"));
const chromium = spawn(
  process.env.CHROME_PATH ?? "chromium",
  ["--headless", "--no-sandbox", "--remote-debugging-pipe", `--user-data-dir=${profile}`],
  { stdio: ["ignore", "ignore", "pipe", "pipe", "pipe"], timeout: 480_000 },
);

// Its helpers can outlast it, and still write to the profile. Its stderr closes once they've all gone.
chromium.stderr.resume();
const exited = once(chromium, "close");

// Chromium takes commands on one pipe, and answers on another. Each message ends with a zero byte.
let lastId = 0, unread = "", session;
chromium.stdio[4].setEncoding("utf8").on("data", (text) => {
  const messages = (unread + text).split("\0");
  unread = messages.pop();
  for (const message of messages.map((it) => JSON.parse(it))) {
    chromium.emit(message.method ?? `reply ${message.id}`, message);
  }
});

async function next(event) {
  const [message] = await Promise.race([once(chromium, event), exited]);
  assert(message instanceof Object && !message.error, `Chromium gave ${JSON.stringify(message)}`);
  return message.result;
}

// Resolves to the first such event from now on that `isWanted` accepts.
export function hear(event, isWanted) {
  const heard = new Promise((resolve) => {
    chromium.on(event, function listen({ params }) {
      if (!isWanted(params)) return;
      chromium.off(event, listen);
      resolve(params);
    });
  });

  return Promise.race([heard, exited]);
}

export function send(method, params) {
  chromium.stdio[3].write(`${JSON.stringify({ id: ++lastId, method, params, sessionId: session })}\0`);
  return next(`reply ${lastId}`);
}

export async function inPage(code, ...values) {
  const expression = `(${code})(...${JSON.stringify(values)})`;
  const reply = await send("Runtime.evaluate", { expression, awaitPromise: true, returnByValue: true });
  assert(!reply.exceptionDetails, reply.result.description);
  return reply.result.value;
}

export function click(label) {
  return inPage((wanted) => {
    const controls = [...document.querySelectorAll("button, input")];
    controls.find((it) => (it.ariaLabel ?? it.textContent) == wanted).click();
  }, label);
}

// This runs in the page. It opens the job, if there is one, and waits for that many figures.
export async function showJob(job, figures) {
  const until = async (isReady) => {
    while (!isReady()) await new Promise((resolve) => setTimeout(resolve, 50));
  };

  await until(() => document.querySelector(".caption"));
  if (job) {
    const chosen = new DataTransfer();
    chosen.items.add(new File([JSON.stringify(job)], "job.json"));
    const field = document.querySelector("input[type=file]");
    field.files = chosen.files;
    field.dispatchEvent(new Event("change", { bubbles: true }));
  }

  await until(() => {
    document.querySelector("dialog.confirm .primary")?.click();
    return document.querySelectorAll(".caption").length == figures;
  });
}

// Opens the site, runs `check`, and then stops Chromium and the server.
export async function withSite(check) {
  try {
    const { targetId } = await send("Target.createTarget", { url: "about:blank" });
    session = (await send("Target.attachToTarget", { targetId, flatten: true })).sessionId;
    await send("Page.enable");
    const address = `http://127.0.0.1:${server.address().port}/`;
    await Promise.all([next("Page.loadEventFired"), send("Page.navigate", { url: address })]);

    await check();
  } finally {
    chromium.kill();
    await exited;
    server.close();
    rmSync(profile, { recursive: true, force: true, maxRetries: 10 });
  }
}
