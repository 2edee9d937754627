#!/usr/bin/env node
import assert from "node:assert/strict";
import { settles, sleep, test } from "./support/chromium.mjs";

// The color on the screen at each match, this many pixels in from its left edge and half way down.
async function pixels(tab, selector, inset) {
  const { data } = await tab.send("Page.captureScreenshot");
  return tab.run(async (png, wanted, across) => {
    const picture = await createImageBitmap(new Blob([Uint8Array.from(atob(png), it => it.charCodeAt(0))]));
    const pen = new OffscreenCanvas(picture.width, picture.height).getContext("2d");
    pen.drawImage(picture, 0, 0);
    return [...document.querySelectorAll(wanted)].map(element => {
      const { x, y, height } = element.getBoundingClientRect();
      return pen.getImageData(x + across, y + height / 2, 1, 1).data.join();
    });
  }, data, selector, inset);
}

// Reads the page without forced colors, and then with them.
async function bothWays(tab, scheme, read) {
  const found = [];
  for (const forced of ["none", "active"]) {
    await tab.emulate({ "prefers-color-scheme": scheme, "forced-colors": forced });
    await sleep(300);
    found.push(await read());
  }
  return found;
}

async function openInWeek27(browser) {
  const tab = await browser.open();
  await tab.resize(1280, 1000);
  for (const _ of [1, 2]) await tab.click("Leave the season");
  await tab.press("w");
  await settles(() => tab.texts(".chosen h2"), ["Plover Avenue"]);
  return tab;
}

// Everything that speaks by its color alone: a painted box with no words in it, a glaze, a plan's
// number, which matches its mark on the map, and a sentence that's red as a warning.
function colorsThatSpeak(tab) {
  return tab.run(() => [...document.querySelectorAll(".page *")].flatMap(element => {
    if (!(element instanceof HTMLElement) || element.closest(".map") || !element.checkVisibility()) return [];
    const isIcon = element.querySelector("svg") !== null;
    const isMark = (element.textContent === "" && !isIcon) || element.matches(".swatch, .place");
    const [own, before] = [getComputedStyle(element), getComputedStyle(element, "::before")];
    const paints = [isMark && own, before.content === '""' && before].filter(Boolean)
      .map(style => `${style.backgroundColor} ${style.backgroundImage}`)
      .filter(paint => !paint.endsWith(", 0) none"));
    if (element.matches("p.danger")) paints.push(own.color);
    return paints.map(paint => [element.className || element.parentElement.className, paint]);
  }));
}

for (const scheme of ["light", "dark"]) {
  await test(`with ${scheme} forced colors, the strip, the glazes and the prices show`, async browser => {
    const tab = await openInWeek27(browser);
    for (const [selector, kinds] of [
      [".forecast", 5],
      [".key", 7],
      [".week:nth-child(26) .bars .lost", 1],
      [".price", 2],
    ]) {
      const [usual, forced] = await bothWays(tab, scheme, () => pixels(tab, selector, 5));
      assert.equal(forced.join(" "), usual.join(" "), `${selector} changed color`);
      assert.equal(new Set(forced).size, kinds, selector);
    }

    for (const glazes of [".swatch.stock", ".swatch:not(.stock)"]) {
      assert.equal(new Set(await pixels(tab, glazes, 38)).size, 6, glazes);
    }

    // What's chosen has a ring around it, in the color of the theme's text.
    const ink = scheme === "light" ? "0,0,0,255" : "255,255,255,255";
    const ringed = colors => colors.flatMap((color, index) => color === ink ? [index] : []);
    assert.deepEqual(ringed(await pixels(tab, ".choices button", -3)), [0, 8, 12]);

    // Week 27's ring also fills the gap before week 28.
    assert.deepEqual(ringed(await pixels(tab, ".forecast", -1)), [26, 27]);
  });

  await test(`${scheme} forced colors change nothing that speaks by its color, in a year or its report`, async browser => {
    const tab = await openInWeek27(browser);
    await tab.press("p");
    for (const [seasons, shown] of [[0, ".detour.danger"], [2, ".shares"]]) {
      for (let season = 0; season < seasons; season++) await tab.click("Leave the season");
      await settles(async () => (await tab.texts(shown)).length, 1);
      const [usual, forced] = await bothWays(tab, scheme, () => colorsThatSpeak(tab));
      const changed = usual.filter((mark, index) => String(mark) !== String(forced[index]));
      assert.ok(usual.length > 100, "the marks weren't found");
      assert.equal([...new Set(changed.map(([name]) => name.split(" ")[0]))].join(", "), "");
    }
  });
}
