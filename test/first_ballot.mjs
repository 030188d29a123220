#!/usr/bin/env node
// The example in README.md, on the built server.
import assert from "node:assert/strict";
import { play } from "./browser/foundry.mjs";

await play(async ({ admin, joined, tab }) => {
  const voters = [admin, await joined("ann"), await joined("bo"), await joined("cy")];

  // The server draws most screens before the page's script has come, and a press that's made then
  // can be dropped. People is only drawn by the script, so this starts there.
  await tab.visit("/people", "main li");
  await tab.click("nav a[href='/']");
  for (const label of ["New ballot", "Save and open…", "Open the ballot"]) await tab.press(label);
  await tab.waitFor(".slip");

  for (const voter of voters) await voter.vote(1, "both", (await voter.flattestFirst(1)).reverse());
  for (const label of ["Close the ballot…", "Close it"]) await tab.press(label);
  await tab.waitFor("#standings .average");

  const read = (selector) =>
    tab.run((it) => [...document.querySelectorAll(it)].map((found) => found.textContent), selector);
  assert.deepEqual(await read("#verdict h2, #verdict .amount b"), ["Generous wins", "1.00", "0.00"]);
  assert.deepEqual(await read("#standings .version"), ["Generous", "House", "Flat"]);
  assert.deepEqual(await read("#standings .average"), ["1.00", "2.00", "3.00"]);
});
