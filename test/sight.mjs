#!/usr/bin/env node
import assert from "node:assert/strict";
import { settles, test } from "./support/chromium.mjs";
import { startTown } from "./support/game.mjs";

// Chooses each street from the Ledger, with the page at its top or its bottom, and lists those
// whose middle is then off the window or under anything but the map.
function hiddenStreets(tab) {
  return tab.run(async () => {
    const frames = async () => {
      for (let frame = 0; frame < 3; frame++) await new Promise(requestAnimationFrame);
    };
    const press = (selector, label) => [...document.querySelectorAll(selector)].find(it => it.textContent === label).click();
    const hidden = [];
    for (const [index, street] of document.querySelectorAll(".target").entries()) {
      scrollTo(0, index % 2 * document.body.scrollHeight);
      press(".tools button", "Ledger");
      while (!document.querySelector(".ledger tbody button")) await frames();
      press(".ledger button", street.ariaLabel);
      await frames();
      const { x, y, width, height } = street.getBoundingClientRect();
      if (!document.elementFromPoint(x + width / 2, y + height / 2)?.closest(".map")) hidden.push(street.ariaLabel);
    }
    return hidden;
  });
}

const widthOfMap = tab => tab.run(() => Math.round(document.querySelector(".map").getBoundingClientRect().width));

// At 932 wide, the desk is beside the map and there's no bar at the bottom.
for (const [width, height, isZoomed] of [[844, 390, false], [844, 390, true], [390, 800, true], [932, 430, false]]) {
  await test(`at ${width} by ${height}${isZoomed ? ", zoomed" : ""}, a chosen street comes into sight`, async browser => {
    const tab = await browser.open();
    await tab.resize(width, height);
    const expected = await widthOfMap(tab) * (isZoomed ? 2 : 1);
    if (isZoomed) await tab.click("Zoom in");
    await settles(async () => Math.abs(await widthOfMap(tab) - expected) <= 1, true);
    assert.equal((await hiddenStreets(tab)).join(", "), "");
    assert.ok(Math.abs(await widthOfMap(tab) - expected) <= 1, "the zoom changed");
  });
}

await test("on the smallest phone, a chosen street isn't left under a notice", async browser => {
  const tab = await browser.open();
  await tab.resize(568, 320);
  await tab.press("n");
  await startTown(tab, 42);
  await settles(async () => (await tab.texts(".toast")).length, 1);
  assert.equal((await hiddenStreets(tab)).join(", "), "");
});
