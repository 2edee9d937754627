#!/usr/bin/env node
import assert from "node:assert/strict";
import { test } from "./support/chromium.mjs";
import { fillStorage, openRow, playWeeks, startTown, yearsIn } from "./support/game.mjs";

const ways = {
  "its row": tab => openRow(tab, "Cinderham"),
  "Bring it back": tab => tab.click("Bring it back"),
};

for (const [way, open] of Object.entries(ways)) {
  await test(`with storage full, opening a past year by ${way} loses neither year`, async browser => {
    const tab = await browser.open();
    await playWeeks(tab, 40);
    await startTown(tab, 42);
    await playWeeks(tab, 2);
    await fillStorage(tab, 0);
    await open(tab);
    await tab.visit();
    assert.deepEqual((await yearsIn(tab)).sort(), [
      "Cinderham, town no. 1 Week 41 of 52",
      "Tesselmouth, town no. 42 Week 3 of 52",
    ]);
  });
}
