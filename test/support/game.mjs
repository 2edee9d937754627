// What a player does and sees, for the scripts.
import { settles } from "./chromium.mjs";

export async function playWeeks(tab, count) {
  for (let week = 0; week < count; week++) await tab.press("n");
}

export async function startTown(tab, number) {
  await tab.click("New town");
  await settles(() => tab.texts("dialog h2"), ["Start a new year"]);
  await tab.run(() => document.querySelector("dialog input").select());
  await tab.send("Input.insertText", { text: String(number) });
  await tab.click("Start");
}

// The year being played, and then each row of Past years.
export async function yearsIn(tab) {
  const played = (await tab.texts(".town-name, .date")).join(" ");
  await tab.click("Past years");
  await settles(() => tab.texts("dialog h2"), ["Past years"]);
  const rows = await tab.texts(".past li");
  await tab.click("Close");
  return [played, ...rows];
}
