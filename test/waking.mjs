#!/usr/bin/env node
import assert from "node:assert/strict";
import { settles, sleep, test } from "./support/chromium.mjs";
import { playWeeks, startTown, yearsIn } from "./support/game.mjs";

// The press counts if the tab had caught up before it came.
for (const [key, weekIfCounted] of [["n", 7], ["u", 5]]) {
  await test(`pressing ${key} in a tab as it wakes doesn't overwrite another tab's year`, async browser => {
    const first = await browser.open();
    await playWeeks(first, 2);
    await first.send("Page.setWebLifecycleState", { state: "frozen" });

    const second = await browser.open();
    await settles(() => second.texts(".date"), ["Week 3 of 52"]);
    await startTown(second, 7);
    await playWeeks(second, 5);
    await sleep(1000);

    await Promise.all([first.send("Page.setWebLifecycleState", { state: "active" }), first.press(key)]);
    await sleep(1000);
    const [played, ...rows] = await yearsIn(first);
    assert.match(played, new RegExp(`^Cinderbury, town no. 7 Week (6|${weekIfCounted}) of 52$`));
    assert.deepEqual(rows, ["Cinderham, town no. 1 Week 3 of 52"]);
    await settles(() => yearsIn(second), [played, ...rows]);
  });
}
