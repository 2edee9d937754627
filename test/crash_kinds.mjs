#!/usr/bin/env node
// A crash after each kind of change, and what can go wrong around one. crash.mjs says why there
// are two scripts.
import assert from "node:assert/strict";
import { settles, sleep, test } from "./support/chromium.mjs";
import { crash, openRow, playWeeks, startTown, yearsIn } from "./support/game.mjs";

const pressAll = keys => async tab => {
  for (const key of keys) await tab.press(key);
};
const shownIn = async tab => [...await yearsIn(tab), ...await tab.texts(".job, .stock, .plan li b, .unloaded")];

// Each crash comes before the browser has written out what the last one's recovery put back.
await test("whatever was last done, and however often it crashes, the page reopens as it was", async browser => {
  const changes = {
    "an order": pressAll("wf"),
    "a plan and the foreman": pressAll("lwp"),
    "Undo and Redo": pressAll("uur"),
    "New town": tab => startTown(tab, 42),
    "a row": async tab => {
      await tab.press("n");
      await openRow(tab, "Cinderham");
    },
    "a move and a reload": async tab => {
      await tab.press("n");
      await tab.visit();
    },
  };

  let tab = await browser.open();
  for (const [name, change] of Object.entries(changes)) {
    const before = await shownIn(tab);
    await change(tab);
    const after = await shownIn(tab);
    assert.notDeepEqual(after, before, `${name} changed nothing`);
    await crash(browser);
    tab = await browser.open();
    await settles(async () => [name, ...await shownIn(tab)], [name, ...after]);
  }
});

await test("a year that was brought back just before a crash is the one being played", async browser => {
  let tab = await browser.open();
  await playWeeks(tab, 3);

  // Chromium writes out the first five seconds promptly, and the rest up to a minute later.
  await sleep(8000);
  await startTown(tab, 42);
  await playWeeks(tab, 2);
  await tab.click("Bring it back");
  await crash(browser);
  tab = await browser.open();
  await settles(() => yearsIn(tab), [
    "Cinderham, town no. 1 Week 4 of 52",
    "Tesselmouth, town no. 42 Week 3 of 52",
  ]);
  assert.deepEqual(await tab.texts(".toast, .unloaded"), []);
});

await test("a press that comes before the lost play is back doesn't replace it, in any tab", async browser => {
  const tab = await browser.open();
  await playWeeks(tab, 2);

  // Chromium writes out the first five seconds promptly, and the rest up to a minute later.
  await sleep(8000);
  await startTown(tab, 42);
  await crash(browser);

  // This presses N as soon as the page is drawn.
  const hasty = await browser.openBlank();
  await hasty.send("Page.addScriptToEvaluateOnNewDocument", {
    source: `new MutationObserver((_, observer) => {
      const page = document.querySelector(".page");
      if (!page) return;
      observer.disconnect();
      for (const _ of "nnnnnn") page.dispatchEvent(new KeyboardEvent("keydown", { key: "n", bubbles: true }));
    }).observe(document, { childList: true, subtree: true });`,
  });
  await hasty.visit();
  for (const reopened of [hasty, await browser.open()]) {
    await settles(() => yearsIn(reopened), [
      "Tesselmouth, town no. 42 Week 1 of 52",
      "Cinderham, town no. 1 Week 3 of 52",
    ]);
  }
});

await test("tabs that play at the same time reopen on the week that they had agreed on", async browser => {
  const tabs = [await browser.open(), await browser.open()];
  await Promise.all(tabs.map(tab => playWeeks(tab, 8)));
  await sleep(1000);
  const agreed = await tabs[0].texts(".date");
  await settles(() => tabs[1].texts(".date"), agreed);
  await crash(browser, 1000);
  const tab = await browser.open();
  await settles(() => tab.texts(".date"), agreed);
});

await test("the player is warned if a save can't be made safe from a crash", async browser => {
  const tab = await browser.openBlank();
  await tab.send("Page.addScriptToEvaluateOnNewDocument", {
    source: `indexedDB.open = () => { throw new DOMException("Denied", "SecurityError"); }`,
  });
  await tab.visit();
  await playWeeks(tab, 2);
  await settles(async () => (await tab.texts(".toast")).map(it => it.includes("a crash could lose")), [true]);
  await tab.visit();
  await settles(() => tab.texts(".date"), ["Week 3 of 52"]);
});
