#!/usr/bin/env node
// Checks that each printed heading of the results is on the same sheet as what it heads. A page test
// isn't split into sheets, so this has Chromium print the built site to PDFs. It pushes each heading
// down the paper, and finds the last pixel at which it stays on its sheet.
import assert from "node:assert/strict";
import { inPage, send, showJob, withSite } from "./support/chromium.mjs";

const a4 = { paperWidth: 8.27, paperHeight: 11.69 };

const moreThanASheet = 1200;

// A tiny part in each of the 27 places inside, and one at the front's center.
const places = Array.from({ length: 27 }, (_, at) => ({
  inside: { across: at % 3, down: Math.floor(at / 3) % 3, back: Math.floor(at / 9) },
})).concat({ outside: ["front", { column: 1, row: 1 }] });
const parts = places.map((place, at) => ({ numeral: 12 + 2 * at, name: `pin ${at}`, place, is_small: true }));
const longJob = { title: "gadget", features: { all: parts } };

// This has a sentence in place of the views left out, and another in place of the table's rows.
const sides = ["front", "rear", "right", "left", "top", "bottom"];
const bareJob = { title: "box", features: { all: [] }, requested: sides };

// These two run in the page.

// A PDF says which sheet each link's target is on, so this links to each heading and its first row.
function linkHeadings() {
  return [...document.querySelectorAll(".results > section > header h2")].map((heading, at) => {
    const row = heading.closest("section").querySelector("li, p, tbody td, .table-message strong, .kind");
    row.id = `row-${at}`;
    for (const target of [heading, row]) {
      document.body.prepend(Object.assign(document.createElement("a"), { href: `#${target.id}` }));
    }

    return { title: heading.textContent, heading: heading.id, row: row.id };
  });
}

function pushDown(heading, pixels) {
  document.querySelector("#spacer")?.remove();
  const spacer = Object.assign(document.createElement("div"), { id: "spacer" });
  spacer.style.height = `${pixels}px`;
  document.getElementById(heading).closest("section").before(spacer);
}

function sheetOf(pdf, id) {
  const sheets = [...pdf.matchAll(/(\d+) 0 obj\s*<<\/Type \/Page\s/g)].map((found) => found[1]);
  const sheet = sheets.indexOf(pdf.match(new RegExp(`/${id} \\[(\\d+) 0 R`))?.[1]);
  assert(sheet >= 0, `the PDF doesn't say where ${id} is`);
  return sheet;
}

// Returns the sheet that the heading is printed on.
async function checkPushedDown({ title, heading, row }, pixels) {
  await inPage(pushDown, heading, pixels);
  const pdf = Buffer.from((await send("Page.printToPDF", a4)).data, "base64").toString("latin1");
  const sheet = sheetOf(pdf, heading);
  assert(sheetOf(pdf, row) == sheet, `Pushed ${pixels} px down, "${title}" is stranded.`);
  return sheet;
}

async function checkAtFootOfSheet(section) {
  let stays = 0, leaves = moreThanASheet;
  const sheet = await checkPushedDown(section, stays);
  assert((await checkPushedDown(section, leaves)) > sheet, `"${section.title}" wasn't pushed down.`);
  while (leaves - stays > 1) {
    const pixels = (stays + leaves) >> 1;
    if ((await checkPushedDown(section, pixels)) == sheet) stays = pixels;
    else leaves = pixels;
  }
}

await withSite(async () => {
  for (const [job, figures] of [[null, 7], [longJob, 33], [bareJob, 7]]) {
    console.log(`Printing the ${job?.title ?? "example"}.`);
    await inPage(showJob, job, figures);
    const sections = await inPage(linkHeadings);
    assert.deepEqual(
      sections.map((it) => it.title),
      ["Figure list", "Views left out", "Where each feature is shown", "Estimate"],
    );

    for (const section of sections) await checkAtFootOfSheet(section);
  }
});
