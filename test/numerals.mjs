#!/usr/bin/env node
// Checks that under a caption each numeral is drawn just left of its own part's name, whatever the
// names around it are, and that each name runs its own way. That takes measuring single letters,
// which a page test can't do.
import assert from "node:assert/strict";
import { inPage, send, showJob, withSite } from "./support/chromium.mjs";

const leftToRight = ["lid", "flip-up lid (large)", "lid מכסה", "2 蓋!"];
const rightToLeft = ["מכסה", "غطاء", "ציר 2", "مقبض ٣!", "(ידית) USB"];

// Pasted text can hold direction marks, and their other halves may have been left behind.
const others = ["7", "+", "\u202eabc", "\u2067ציר", "a\u2069ציר", "a\u2029ציר", "lid\u200f"];

// Each kind of name is followed somewhere by each kind.
const kinds = [...leftToRight, ...rightToLeft, ...others];
const names = kinds.flatMap((first) => kinds.flatMap((second) => [first, second]));
const place = { outside: ["front", { column: 1, row: 1 }] };
const parts = names.map((name, at) => ({ numeral: 12 + 2 * at, name, place }));

// This runs in the page. It returns each character of the first such line, with where it's drawn.
function measureCharacters() {
  const texts = document.createTreeWalker(document.querySelector(".shown"), NodeFilter.SHOW_TEXT);
  const characters = [], range = new Range();
  while (texts.nextNode()) {
    for (const [at, character] of texts.currentNode.data.split("").entries()) {
      range.setStart(texts.currentNode, at);
      range.setEnd(texts.currentNode, at + 1);
      const { left, right, bottom } = range.getBoundingClientRect();
      characters.push({ character, left, right, bottom });
    }
  }

  return characters;
}

const isLevel = (a, b) => Math.abs(a.bottom - b.bottom) < 6;

function extent(characters) {
  const inked = characters.filter((it) => !/[\s\p{Cf}]/u.test(it.character));
  const [left, right] = [Math.min(...inked.map((it) => it.left)), Math.max(...inked.map((it) => it.right))];
  return { left, right, bottom: inked[0].bottom, first: inked[0], last: inked.at(-1) };
}

function checkLine(characters) {
  const text = characters.map((it) => it.character).join("");
  assert.equal(text, parts.map((part) => `${part.numeral} ${part.name} `).join(""));

  let previous;
  for (const part of parts) {
    const numeral = extent(characters.splice(0, `${part.numeral} `.length));
    const name = extent(characters.splice(0, `${part.name} `.length));
    const pair = `${part.numeral} ${JSON.stringify(part.name)}`;
    const gap = name.left - numeral.right;
    assert(isLevel(numeral, name.first) && isLevel(numeral, name.last), `${pair} is split between lines.`);
    assert(gap > 0 && gap < 6, `${pair} isn't side by side.`);
    if (previous) {
      const follows = isLevel(previous, numeral) ? numeral.left > previous.right + 10 : numeral.bottom > previous.bottom;
      assert(follows, `${pair} doesn't follow the pair before it, after a wider gap.`);
    }

    if (leftToRight.includes(part.name)) assert.equal(name.first.left, name.left, `${pair} runs leftward.`);
    if (rightToLeft.includes(part.name)) assert.equal(name.first.right, name.right, `${pair} runs rightward.`);
    previous = name;
  }
}

await withSite(async () => {
  await inPage(showJob, { title: "gadget", features: { all: parts } }, 2);
  for (const [media, width] of [["screen", 1400], ["screen", 360], ["print", 700]]) {
    console.log(`Measuring ${width} px of ${media}.`);
    await send("Emulation.setEmulatedMedia", { media });
    await send("Emulation.setDeviceMetricsOverride", { width, height: 900, deviceScaleFactor: 1, mobile: false });
    checkLine(await inPage(measureCharacters));
  }
});
