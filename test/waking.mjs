#!/usr/bin/env node
import assert from "node:assert/strict";
import { settles, sleep, test } from "./support/chromium.mjs";
import { playWeeks, startTown, yearsIn } from "./support/game.mjs";

// The press counts if the tab had caught up before it came.
for (const [key, weekIfCounted] of [["n", 7], ["u", 5]]) {
  await test(`pressing ${key} in a tab as it wakes doesn't overwrite another tab's year`, async browser => {
    const first = await browser.open();
    await playWeeks(first, 2);
    await first.send("Page.setWebLifecycleState", { state: "frozen" });

    const second = await browser.open();
    await settles(() => second.texts(".date"), ["Week 3 of 52"]);
    await startTown(second, 7);
    await playWeeks(second, 5);
    await sleep(1000);

    await Promise.all([first.send("Page.setWebLifecycleState", { state: "active" }), first.press(key)]);
    await sleep(1000);
    const [played, ...rows] = await yearsIn(first);
    assert.match(played, new RegExp(`^Cinderbury, town no. 7 Week (6|${weekIfCounted}) of 52$`));
    assert.deepEqual(rows, ["Cinderham, town no. 1 Week 3 of 52"]);
    await settles(() => yearsIn(second), [played, ...rows]);
  });
}

// A tab whose whole process was held up hasn't even heard that storage has changed, so reading it
// again still gives the old year. A cookie does reach it, which is how this one is told to go on.
for (const key of ["n", "u"]) {
  await test(`pressing ${key} in a tab whose storage is out of date loses no year`, async browser => {
    const [first, second] = [await browser.open(), await browser.open()];
    await playWeeks(first, 2);
    await settles(() => second.texts(".date"), ["Week 3 of 52"]);
    await sleep(1000);
    const pressed = first.run(it => {
      const deadline = Date.now() + 30_000;
      while (!document.cookie.includes("wake") && Date.now() < deadline);
      document.querySelector(".page").dispatchEvent(new KeyboardEvent("keydown", { key: it, bubbles: true }));
    }, key);

    await startTown(second, 7);
    await playWeeks(second, 5);
    await sleep(2000);
    await second.run(() => { document.cookie = "wake=1"; });
    await pressed;
    await sleep(1000);
    for (const tab of [first, second, await browser.open()]) {
      await settles(() => yearsIn(tab), ["Cinderbury, town no. 7 Week 6 of 52", "Cinderham, town no. 1 Week 3 of 52"]);
    }
  });
}
