#!/usr/bin/env node
// Reads the clock and its printout from screenshots, without asking which cells are marked as lit.
// To run just this: stet build && SITE=site/tmp/site test/looks.mjs
import assert from "node:assert/strict";
import { readFileSync } from "node:fs";
import { withPage } from "./support/chromium.mjs";

const [link, picture] = readFileSync("site/src/already_cut/heart.txt", "utf8").split("\n\n");
const everyLetter = picture.replace(/[.\n]/g, "");
const [time, phrase] = ["16:45", "ITSNEARLYTEATIME"];

// These are WCAG's contrast ratios, which run from 1, for the same color, to 21.
const readable = 4.5;
const distinct = 3;
const faint = 1.25;

// Two of the workshop's panels tint some dark letters, to point out the names or the words.
const distinctFromTint = 1.75;

function contrast(a, b) {
  return (Math.max(a, b) + 0.05) / (Math.min(a, b) + 0.05);
}

// This runs in the page. It finds how light a screenshot is inside each shape that matches.
async function measure(png, selectors) {
  const bytes = Uint8Array.from(atob(png), (character) => character.charCodeAt(0));
  const image = await createImageBitmap(new Blob([bytes]));
  const canvas = new OffscreenCanvas(image.width, image.height).getContext("2d");
  canvas.drawImage(image, 0, 0);
  const { data } = canvas.getImageData(0, 0, image.width, image.height);

  function luminanceAt({ x, y }) {
    if (x < 0 || y < 0 || x >= image.width || y >= image.height) throw new Error("It's cut off");
    const at = 4 * (Math.floor(y) * image.width + Math.floor(x));
    const [r, g, b] = [...data.slice(at, at + 3)].map((value) => (value / 255) ** 2.2);
    return 0.2126 * r + 0.7152 * g + 0.0722 * b;
  }

  function medianLuminance(shape) {
    const [box, toScreen, found] = [shape.getBBox(), shape.getScreenCTM(), []];
    for (let down = 0.5; down < 16; down++) {
      for (let across = 0.5; across < 16; across++) {
        const point = new DOMPoint(box.x + box.width * across / 16, box.y + box.height * down / 16);
        if (shape.isPointInFill(point)) found.push(luminanceAt(point.matrixTransform(toScreen)));
      }
    }
    return found.sort((a, b) => a - b)[found.length >> 1];
  }

  return selectors.map((selector) => [...document.querySelectorAll(selector)].map(medianLuminance));
}

async function look(page, ...selectors) {
  await page.until(
    (first) => Boolean(document.querySelector(first)) && !document.querySelector(".growing"),
    selectors[0],
  );
  await page.run(() => document.getAnimations().forEach((animation) => animation.finish()));
  const { data } = await page.send("Page.captureScreenshot", { optimizeForSpeed: true });
  return page.run(measure, data, selectors);
}

// The letters that stand out most from the plate have to be the phrase, and by a clear margin.
async function expectPhrase(page, where, frame, margin = distinct) {
  const [[plate], letters] = await look(page, `${frame} .plate`, `${frame} .cell path`);
  assert.equal(letters.length, everyLetter.length, `${where}: letters are missing`);
  const strengths = letters.map((letter) => contrast(letter, plate));
  const ranked = strengths.toSorted((a, b) => b - a);
  const [lit, dark] = ranked.slice(phrase.length - 1);
  const seen = [...everyLetter].filter((_, at) => strengths[at] >= lit).join("");
  assert.equal(seen, phrase, `${where}: the letters that stand out are ${seen}`);
  assert.ok(lit >= readable, `${where}: a lit letter has a contrast of only ${lit}`);
  assert.ok(lit / dark >= margin, `${where}: lit and dark letters differ by only ${lit / dark}`);
  assert.ok(ranked.at(-1) >= faint, `${where}: a dark letter can't be seen at all`);
}

async function expectOneSheet(page, where) {
  for (const [paperWidth, paperHeight] of [[8.27, 11.69], [8.5, 11]]) {
    for (const landscape of [false, true]) {
      const { data } = await page.send("Page.printToPDF", { paperWidth, paperHeight, landscape });
      const sheets = atob(data).match(/\/Type\s*\/Page\b/g).length;
      assert.equal(sheets, 1, `${where}: it takes ${sheets} sheets of paper`);
    }
  }
}

// Light has to pass through every letter of a printed mask, and through nothing else.
async function expectMask(page, where) {
  const [[plate], holes] = await look(page, ".sheet path:first-child", ".sheet path + path");
  assert.equal(holes.length, everyLetter.length, `${where}: letters are missing`);
  assert.equal(plate, 0, `${where}: the plate isn't black`);
  assert.ok(Math.min(...holes) > 0.9, `${where}: a letter isn't white`);
}

function emulate(page, media, scheme) {
  const features = [{ name: "prefers-color-scheme", value: scheme }];
  return page.send("Emulation.setEmulatedMedia", { media, features });
}

await withPage(link, time, async (page) => {
  await expectPhrase(page, "A shared clock", ".big-clock");
  await page.click("Edit a copy");
  for (const color of ["Ink", "Forest", "Berry", "Ocean", "Paper"]) {
    await page.click("Shape & names");
    await page.click(color);
    for (const panel of ["Shape & names", "How it fits"]) {
      await page.click(panel);
      await expectPhrase(page, `${color}, ${panel}`, ".wall", distinctFromTint);
    }

    await page.click("Phrases");
    await expectPhrase(page, `${color}, Phrases`, ".wall");
    await emulate(page, "screen", "dark");
    await expectPhrase(page, `${color}, in dark mode`, ".wall");
    await emulate(page, "print", "light");
    await expectPhrase(page, `${color}, printed`, ".wall");
    await emulate(page, "screen", "light");
    await page.click("Full screen");
    await expectPhrase(page, `${color}, full screen`, ".big-clock");
    await page.click("Back to the workshop");
  }
});

await withPage(link, time, async (page) => {
  await page.click("Edit a copy");
  await page.click("Stencil");
  for (const scheme of ["dark", "light"]) {
    await emulate(page, "print", scheme);
    await expectMask(page, `The printed stencil, in ${scheme} mode`);
  }

  await emulate(page, "", "light");
  for (const shape of ["Tall", "Wide"]) {
    for (const label of ["Shape & names", shape, "Stencil"]) await page.click(label);
    await look(page, ".sheet path:first-child");
    await expectOneSheet(page, `${shape}, the printed stencil`);
  }
});
