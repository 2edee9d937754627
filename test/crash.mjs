#!/usr/bin/env node
// A crash after a long spell of play. The other crashes are in crash_kinds.mjs. Both scripts wait
// in real time, and as one they would take more than the minute that a script is allowed.
import { settles, sleep, test } from "./support/chromium.mjs";
import { crash, playWeeks, startTown, yearsIn } from "./support/game.mjs";

await test("a killed browser keeps every week, with its Undo", async browser => {
  let tab = await browser.open();
  for (let week = 0; week < 30; week++) {
    if (week > 0) await sleep(1000);
    await tab.press("n");
  }

  await crash(browser);
  tab = await browser.open();
  await settles(() => tab.texts(".date"), ["Week 31 of 52"]);
  await tab.click("Undo");
  await settles(() => tab.texts(".date"), ["Week 30 of 52"]);
});

await test("a killed browser keeps a new town, and the year that it replaced", async browser => {
  let tab = await browser.open();
  await playWeeks(tab, 20);

  // Chromium writes out the first five seconds promptly, and the rest up to a minute later.
  await sleep(6000);
  await startTown(tab, 42);
  await playWeeks(tab, 2);
  await crash(browser, 5000);
  tab = await browser.open();
  await settles(() => yearsIn(tab), [
    "Tesselmouth, town no. 42 Week 3 of 52",
    "Cinderham, town no. 1 Week 21 of 52",
  ]);
});
