#!/usr/bin/env node
// The notebook can be read in a light or a dark high-contrast theme.
import assert from "node:assert/strict";
import { withChromium } from "./lib/chromium.mjs";

// This runs in the page. It gives each text in these elements with its contrast, as WCAG counts it.
async function contrasts(png, selector) {
  const picture = await createImageBitmap(new Blob([Uint8Array.from(atob(png), char => char.charCodeAt(0))]));
  const pen = new OffscreenCanvas(picture.width, picture.height).getContext("2d");
  pen.drawImage(picture, 0, 0);

  function luminances({ x, y, width, height }) {
    const bytes = pen.getImageData(...[x, y, width, height].map(length => length * devicePixelRatio)).data;
    const parts = Array.from(bytes, byte => byte <= 10 ? byte / 3295 : ((byte / 255 + 0.055) / 1.055) ** 2.4);
    return Array.from({ length: parts.length / 4 }, (_, pixel) =>
      0.2126 * parts[4 * pixel] + 0.7152 * parts[4 * pixel + 1] + 0.0722 * parts[4 * pixel + 2]);
  }

  // Most of a text's box is background, and the middles of its strokes are furthest from that.
  function contrast(text) {
    const range = new Range();
    range.selectNode(text);
    const shades = luminances(range.getClientRects()[0]).sort((one, other) => one - other);
    const [darkest, behind, lightest] = [0, shades.length >> 1, -1].map(index => shades.at(index) + 0.05);
    return Math.max(behind / darkest, lightest / behind);
  }

  return [...document.querySelectorAll(`:is(${selector}), :is(${selector}) *`)]
    .filter(element => element.checkVisibility() && !element.closest("button:disabled, .sr-only"))
    .flatMap(element => [...element.childNodes])
    .filter(node => node.nodeType === Node.TEXT_NODE && node.data.trim())
    .map(text => ({ text: text.data, contrast: contrast(text) }));
}

// This goes by pixels, since what's painted in such a theme isn't always the computed style.
async function expectReadable(tab, selector) {
  const { data } = await tab.send("Page.captureScreenshot", { optimizeForSpeed: true });
  const texts = await tab.run(contrasts, data, selector);
  assert.notEqual(texts.length, 0);
  assert.deepEqual(texts.filter(({ contrast }) => contrast < 4.5), []);
}

// The strip along the middle of an element's top edge has no text in it.
async function topEdge(tab, selector) {
  const { x, y, width } = await tab.run(selector => document.querySelector(selector).getBoundingClientRect().toJSON(), selector);
  const clip = { x: Math.round(x + width / 2), y: y - 1, width: 2, height: 5, scale: 1 };
  return (await tab.send("Page.captureScreenshot", { clip })).data;
}

async function expectUnlike(tab, picked, other) {
  assert.notEqual(await topEdge(tab, picked), await topEdge(tab, other), `${picked} looks like ${other}`);
}

// Between them these show every part of the notebook. Each is an address, and buttons to press.
const games = [
  ["sky=solo-0", ["11.30", "2:1", "5:2", "14.14", "3:1", "Name this orbit", "2:1", "Name this orbit"]],
  ["sky=duet-1", ["7.47", "3:1", "9.83", "3:1", "7.48", "Name this orbit", "Give up", "Show the moons"]],
  ["tour=1", ["9.29", "2:1", "Name this orbit", "Fly on", "Give up", "Show the moons"]],
];

async function expectPicksToShow(tab) {
  for (const group of ["#gaps", "#suspects", ".moon"]) {
    const [picked, other] = [true, false].map(isPicked => `${group} > [aria-pressed=${isPicked}]:enabled`);
    await expectUnlike(tab, picked, other);
  }
}

for (const scheme of ["light", "dark"]) {
  await withChromium(async openTab => {
    const tab = await openTab();
    await tab.send("Emulation.setEmulatedMedia", {
      features: [
        { name: "forced-colors", value: "active" },
        { name: "prefers-color-scheme", value: scheme },
        { name: "prefers-reduced-motion", value: "reduce" },
      ],
    });

    for (const [query, buttons] of games) {
      await tab.visit(query);
      for (const button of buttons) {
        await tab.press(button);

        // The question about giving up dims the notebook.
        if (button !== "Give up") await expectReadable(tab, "aside");
      }
    }

    await tab.run(() => localStorage.clear());
    await tab.visit("sky=duet-1");
    for (const button of ["7.47", "3:1", "9.83", "2:1"]) await tab.press(button);
    await expectPicksToShow(tab);
  });
}
