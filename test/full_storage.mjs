#!/usr/bin/env node
import assert from "node:assert/strict";
import { settles, test } from "./support/chromium.mjs";
import { fillStorage, openRow, playWeeks, startTown, yearsIn } from "./support/game.mjs";

const ways = {
  "its row": tab => openRow(tab, "Cinderham"),
  "Bring it back": tab => tab.click("Bring it back"),
};

for (const [way, open] of Object.entries(ways)) {
  await test(`with storage full, opening a past year by ${way} loses neither year`, async browser => {
    const tab = await browser.open();
    await playWeeks(tab, 40);
    await startTown(tab, 42);
    await playWeeks(tab, 2);
    await fillStorage(tab, 0);
    await open(tab);
    await tab.visit();
    assert.deepEqual((await yearsIn(tab)).sort(), [
      "Cinderham, town no. 1 Week 41 of 52",
      "Tesselmouth, town no. 42 Week 3 of 52",
    ]);
  });
}

await test("with storage full, play goes on with a warning, and is all saved once there's room", async browser => {
  const tab = await browser.open();
  const isWarned = () => tab.run(() => document.body.innerText.includes("Your changes couldn't be saved on this device."));
  await playWeeks(tab, 2);
  await fillStorage(tab, 0);
  await playWeeks(tab, 3);
  await settles(() => tab.texts(".date"), ["Week 6 of 52"]);
  await settles(isWarned, true);

  await tab.run(() => localStorage.removeItem("filler"));
  await playWeeks(tab, 1);
  await tab.visit();
  assert.deepEqual(await tab.texts(".date, .toast, .unloaded"), ["Week 7 of 52"]);
  assert.ok(!await isWarned());
});

const journal = (seed, weeks) => ({ seed, moves: Array(weeks).fill("pass_week") });
const [yearKey, pastKey] = ["mosaic-road-crew", "mosaic-road-crew-past"];
const storedIn = tab => tab.run(keys => keys.map(key => localStorage[key]), [yearKey, pastKey]);

// The longer year is the listed one or the one being played, so either save may be the one to grow.
for (const [playedWeeks, listedWeeks] of [[2, 12], [12, 2]]) {
  const played = `Tesselmouth, town no. 42 Week ${playedWeeks + 1} of 52`;
  const listed = `Cinderham, town no. 1 Week ${listedWeeks + 1} of 52`;
  const row = { record: journal(1, listedWeeks), town_name: "Cinderham", progress: { in_week: listedWeeks + 1 } };
  const changes = [
    ["a row", tab => openRow(tab, "Cinderham"), [listed, played]],
    ["New town", tab => startTown(tab, 7), ["Cinderbury, town no. 7 Week 1 of 52", played, listed]],
  ];

  for (const [way, change, changed] of changes) {
    await test(`whatever room there is, ${way} in week ${playedWeeks + 1} is saved whole or refused`, async browser => {
      const tab = await browser.openBlank();
      for (const room of [0, 10, 60, 150, 1000]) {
        await tab.visit("/blank");
        await tab.run(saves => {
          localStorage.removeItem("filler");
          for (const [key, value] of Object.entries(saves)) localStorage[key] = JSON.stringify(value);
        }, { [yearKey]: journal(42, playedWeeks), [pastKey]: { years: [row] } });
        await tab.visit();
        await fillStorage(tab, room);
        const before = await storedIn(tab);

        await change(tab);
        await settles(async () => (await tab.texts(".toast")).length > 0, true);
        const isRefused = (await tab.texts(".toast")).some(it => it.includes("no room"));
        if (isRefused) assert.deepEqual(await storedIn(tab), before);
        if (room === 1000) assert.ok(!isRefused, "there was room for both years");

        const expected = isRefused ? [played, listed] : changed;
        assert.deepEqual(await yearsIn(tab), expected);
        await tab.visit();
        assert.deepEqual(await yearsIn(tab), expected, `a reload changed the years, with room for ${room}`);
      }
    });
  }
}

await test("a browser that allows no storage can still play, and change years", async browser => {
  const tab = await browser.openBlank();
  await tab.send("Page.addScriptToEvaluateOnNewDocument", {
    source: `for (const name of ["localStorage", "sessionStorage", "indexedDB"]) {
      Object.defineProperty(window, name, { get() { throw new DOMException("Denied", "SecurityError"); } });
    }`,
  });
  await tab.visit();
  await playWeeks(tab, 3);
  await startTown(tab, 42);
  await playWeeks(tab, 2);
  const [first, second] = ["Cinderham, town no. 1 Week 4 of 52", "Tesselmouth, town no. 42 Week 3 of 52"];
  await settles(() => yearsIn(tab), [second, first]);
  await openRow(tab, "Cinderham");
  await settles(() => yearsIn(tab), [first, second]);
});
