#!/usr/bin/env node
// Checks that "Save file" puts a file on the disk whatever the title is, and that the file opens as
// the same job. A page test's downloads never reach a disk, so none of their names is too long.
import assert from "node:assert/strict";
import { mkdtempSync, readdirSync, readFileSync, rmSync } from "node:fs";
import { tmpdir } from "node:os";
import { join } from "node:path";
import { click, hear, inPage, send, showJob, withSite } from "./support/chromium.mjs";

// Each title, and the file's name if the browser has no reason to change it.
const titles = [
  ["a".repeat(500), "a".repeat(200)],
  ["あ".repeat(78), "あ".repeat(66)],
  ["x" + "🔒".repeat(99), "x" + "🔒".repeat(49)],
  ["padlock", "padlock"],
  ["e" + "\u0301".repeat(300)],
  ["\u00a0".repeat(150) + "lamp"],
  ['../:*?"<>|%\\'.repeat(40)],
  ["\u0001\u202e".repeat(90)],
  [".".repeat(300)],
  ["half an emoji \ud83d"],
];

const folder = mkdtempSync(join(tmpdir(), "downloads-"));

// A job with two figures goes first, so that the count shows when this bare box has opened.
async function open(job) {
  await inPage(showJob, { title: "other", features: {}, requested: ["top"] }, 2);
  await inPage(showJob, job, 1);
}

async function save() {
  const ended = hear("Browser.downloadProgress", (it) => it.state != "inProgress");
  await click("Save file");
  assert.equal((await ended).state, "completed", "No file arrived.");

  const [name] = readdirSync(folder);
  const text = readFileSync(join(folder, name), "utf8");
  rmSync(join(folder, name));
  return { name, text };
}

await withSite(async () => {
  await send("Browser.setDownloadBehavior", { behavior: "allow", downloadPath: folder, eventsEnabled: true });
  for (const [title, stem] of titles) {
    console.log(`Saving ${JSON.stringify(title.slice(0, 20))}.`);
    await open({ title: "", features: {} });
    await inPage((typed) => {
      document.querySelector("#title").focus();
      document.execCommand("insertText", false, typed);
    }, title);

    const { name, text } = await save();
    assert(stem ? name == `${stem}.views.json` : name.endsWith("views.json"), `It's called ${name}.`);
    assert.equal(JSON.parse(text).title, title.toWellFormed());

    await open(JSON.parse(text));
    assert.equal((await save()).text, text);
  }
}).finally(() => rmSync(folder, { recursive: true, force: true }));
