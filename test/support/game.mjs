// What a player does and sees, for the scripts.
import { settles, sleep } from "./chromium.mjs";

export async function playWeeks(tab, count) {
  for (let week = 0; week < count; week++) await tab.press("n");
}

export function choose(tab, street) {
  return tab.run(name => {
    const target = document.querySelector(`.target[aria-label="${name}"]`);
    target.dispatchEvent(new MouseEvent("click", { bubbles: true }));
  }, street);
}

export async function startTown(tab, number) {
  await tab.click("New town");
  await settles(() => tab.texts("dialog h2"), ["Start a new year"]);
  await tab.run(() => document.querySelector("dialog input").select());
  await tab.send("Input.insertText", { text: String(number) });
  await tab.click("Start");
}

// The year being played, and then each row of Past years.
export async function yearsIn(tab) {
  const played = (await tab.texts(".town-name, .date")).join(" ");
  await tab.click("Past years");
  await settles(() => tab.texts("dialog h2"), ["Past years"]);
  const rows = await tab.texts(".past li");
  await tab.click("Close");
  return [played, ...rows];
}

// A row's button begins with its town's name.
export async function openRow(tab, town) {
  await tab.click("Past years");
  await tab.click(town);
}

// Fills the site's storage, until only this many characters are free.
export function fillStorage(tab, room) {
  return tab.run(spare => {
    let size = 0;
    for (let step = 2 ** 23; step >= 1; step /= 2) {
      try {
        localStorage.setItem("filler", "x".repeat(size + step));
        size += step;
      } catch {}
    }
    localStorage.setItem("filler", "x".repeat(size - spare));
  }, room);
}

// Kills the browser this many milliseconds from now, and starts it again with the same profile.
export async function crash(browser, delay = 2000) {
  await sleep(delay);
  await browser.kill();
  browser.start();
}
