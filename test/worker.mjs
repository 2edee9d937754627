#!/usr/bin/env node
import assert from "node:assert/strict";
import { settles, test } from "./support/chromium.mjs";
import { choose } from "./support/game.mjs";

for (const isDropped of [false, true]) {
  let requests = 0;
  const drops = request => {
    if (request.headers["sec-fetch-dest"] !== "worker") return false;
    requests++;
    return isDropped;
  };

  await test(`the projection is worked out when the worker's script ${isDropped ? "fails" : "loads"}`, async browser => {
    const tab = await browser.open();
    await settles(() => tab.texts(".projection .figures"), ["6,906 min lost, 60% saved"]);
    await choose(tab, "Garnet Street");
    await settles(() => tab.texts("#worth-lay, #worth-plan"), ["Takes off 419 min", "Takes off 419 min"]);
    assert.ok(requests > 0, "the page never asked for a worker");
  }, { drops });
}
