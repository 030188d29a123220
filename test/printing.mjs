#!/usr/bin/env node
// Proofs are often judged on paper.
import assert from "node:assert/strict";
import { play } from "./browser/foundry.mjs";
import { printLetters } from "./browser/paper.mjs";

const [light, dark] = ["255,254,251", "17,17,17"];
const sheets = ["/ballots/1", "/ballots/2?sheet=text", "/ballots/2?sheet=display"];

// It's turned off again, since the switch would survive a reload.
async function whileReversed(tab, check) {
  await tab.click("[role=switch]");
  await tab.waitFor(".proof.reversed");
  await check();
  await tab.click("[role=switch]");
  await tab.waitFor(".proof:not(.reversed)");
}

async function checkFigures(tab, sheet, colors) {
  const onScreen = await tab.run(() => {
    const { color, backgroundColor } = getComputedStyle(document.querySelector(".proof"));
    return [color, backgroundColor].map((it) => it.match(/\d+/g)).join(" on ");
  });
  assert.equal(onScreen, colors, `${sheet} is ${onScreen} on the screen`);

  const letters = await printLetters(tab);
  const onPaper = [...new Set(letters.map((it) => `${it.ink} on ${it.ground.color}`))].join(" and ");
  assert.equal(onPaper, colors, `${sheet} prints as ${onPaper}, and not as ${colors}`);
  assert.ok(new Set(letters.map((it) => it.ground)).size >= 4, `${sheet} lacks a figure on paper`);
}

const brightness = ([red, green, blue]) => 0.3 * red + 0.6 * green + 0.1 * blue;

// Any screen that draws letters, on any device, has to print them so that they can be seen.
async function checkEveryScreen(tab, draft) {
  const faint = [];
  async function check(view) {
    const letters = await printLetters(tab);
    const isFaint = (it) => Math.abs(brightness(it.ink) - brightness(it.ground.color)) < 128;
    if (letters.length === 0 || letters.some(isFaint)) faint.push(view);
  }

  for (const value of ["light", "dark"]) {
    await tab.send("Emulation.setEmulatedMedia", { features: [{ name: "prefers-color-scheme", value }] });
    for (const screen of ["/", `/drafts/${draft}`, ...sheets, "/ballots/3", "/ballots/4"]) {
      await tab.visit(screen, "main svg path[transform]");
      await check(`${screen} (${value})`);
      if (await tab.run(() => !!document.querySelector("[role=switch]"))) {
        await whileReversed(tab, () => check(`${screen} (${value}, reversed)`));
      }
    }
  }

  assert.ok(faint.length === 0, `letters can't be seen on paper: ${faint.join("; ")}`);
}

await play(async ({ admin, joined, tab }) => {
  const voters = [admin, await joined("ann"), await joined("bo"), await joined("cy")];
  await admin.openBallot();
  await admin.openBallot((plan) => (plan.question.sizes = "apart"));
  await admin.openBallot();
  for (const voter of voters) await voter.vote(3);
  await admin.call("closing/close", { number: 3 });

  // No. 4 runs over several pages, and has samples on its slip.
  await admin.openBallot((plan) => {
    for (const id of [4, 5, 6]) plan.versions.push({ id, label: `Cut ${id}`, settings: { overshoot: id } });
  });
  await admin.vote(4, "both", [1, 2, 3, 4, 5, 6, 7]);
  await checkEveryScreen(tab, await admin.call("drafts/start"));

  for (const sheet of sheets) {
    await tab.visit(sheet, ".proof");
    await whileReversed(tab, () => checkFigures(tab, sheet, `${light} on ${dark}`));
    await checkFigures(tab, sheet, `${dark} on ${light}`);
  }
});
