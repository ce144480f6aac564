#!/usr/bin/env node
// Checks that what's chosen or taken can be seen in a high-contrast theme. A page test can't force
// colors, so this has Chromium do it, and reads the pixels of its pictures.
import assert from "node:assert/strict";
import { click, inPage, send, showJob, withSite } from "./support/chromium.mjs";

// These run in the page.
function boxesOf(selector) {
  return [...document.querySelectorAll(selector)].map((element) => {
    const { x, y, width, height } = element.getBoundingClientRect();
    return { label: element.ariaLabel ?? element.textContent, x, y, width, height };
  });
}

// Takes a state away from a control, or gives it back, without telling the page.
function setState(state, at, isOn) {
  if (!isOn) window.control = document.querySelectorAll(state)[at];
  if (state == "input:checked") control.checked = isOn;
  else if (state == ".occupied") control.classList.toggle("occupied", isOn);
  else control.setAttribute(state.match(/aria-\w+/)[0], isOn);
}

function finishAnimations() {
  for (const animation of document.getAnimations()) animation.finish();
}

// Returns the relative luminance of each pixel, row by row, as WCAG defines it.
async function luminances(png) {
  const image = await createImageBitmap(new Blob([Uint8Array.from(atob(png), (it) => it.charCodeAt(0))]));
  const pen = new OffscreenCanvas(image.width, image.height).getContext("2d");
  pen.drawImage(image, 0, 0);
  const linear = (byte) => (byte <= 10 ? byte / 255 / 12.92 : ((byte / 255 + 0.055) / 1.055) ** 2.4);
  const { data } = pen.getImageData(0, 0, image.width, image.height);
  const pixel = (at) => 0.2126 * linear(data[at]) + 0.7152 * linear(data[at + 1]) + 0.0722 * linear(data[at + 2]);
  return Array.from({ length: image.height }, (_, y) =>
    Array.from({ length: image.width }, (_, x) => pixel(4 * (y * image.width + x))));
}

async function pictureOf({ x, y, width, height }) {
  await inPage(finishAnimations);
  const { data } = await send("Page.captureScreenshot", { clip: { x, y, width, height, scale: 1 } });
  return inPage(luminances, data);
}

// WCAG asks for a contrast of 3 to 1 in whatever shows a control's state.
const standsOut = (a, b) => (Math.max(a, b) + 0.05) / (Math.min(a, b) + 0.05) >= 3;

// A spot looks chosen if it's filled, and taken if it has a dot.
async function spotsAsSeen() {
  const [form] = await inPage(boxesOf, "form:has(.grid)");
  const picture = await pictureOf(form);
  const paper = picture[8][8], seen = { chosen: [], taken: [] };
  for (const spot of await inPage(boxesOf, ".grid input")) {
    const row = picture[Math.round(spot.y + spot.height / 2 - form.y)];
    const [fill, middle] = [0.2, 0.5].map((across) => row[Math.round(spot.x + spot.width * across - form.x)]);
    if (standsOut(fill, paper)) seen.chosen.push(spot.label);
    if (standsOut(middle, fill)) seen.taken.push(spot.label);
  }

  return seen;
}

async function checkSpots() {
  const taken = ["front third, upper center", "middle third, upper center", "rear third, center"];
  await click("Inside");
  for (const chosen of ["middle third, center", "rear third, center"]) {
    await click(chosen);
    assert.deepEqual(await spotsAsSeen(), { chosen: [chosen], taken });
  }

  await click("Sides");
  assert.deepEqual(await spotsAsSeen(), {
    chosen: ["front, center"],
    taken: ["front, upper center", "front, lower center"],
  });
}

// Whatever has a state, in any step, has to look plainly different without it.
async function checkEveryState() {
  for (const step of ["Object", "Sides", "Matches", "Inside", "Motion"]) {
    await click(step);
    for (const state of ["input:checked", ".occupied", "[aria-pressed=true]", "[aria-selected=true]"]) {
      for (const [at, box] of (await inPage(boxesOf, state)).entries()) {
        const on = (await pictureOf(box)).flat();
        await inPage(setState, state, at, false);
        const off = (await pictureOf(box)).flat();
        await inPage(setState, state, at, true);
        const changed = on.filter((pixel, index) => standsOut(pixel, off[index])).length;
        assert(changed >= 25, `Under ${step}, "${box.label}" looks the same without ${state}.`);
      }
    }
  }
}

await withSite(async () => {
  await send("Emulation.setDeviceMetricsOverride", { width: 1200, height: 1200, deviceScaleFactor: 1, mobile: false });
  await inPage(showJob, null, 7);
  for (const scheme of ["light", "dark"]) {
    console.log(`Forcing ${scheme} colors.`);
    await send("Emulation.setEmulatedMedia", {
      features: [{ name: "forced-colors", value: "active" }, { name: "prefers-color-scheme", value: scheme }],
    });
    await checkEveryState();
    await checkSpots();
  }
});
