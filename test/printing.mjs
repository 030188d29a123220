#!/usr/bin/env node
// Proofs are often judged on paper.
import assert from "node:assert/strict";
import { play } from "./browser/foundry.mjs";
import { printLetters } from "./browser/paper.mjs";

const [light, dark] = ["255,254,251", "17,17,17"];
const sheets = ["/ballots/1", "/ballots/2?sheet=text", "/ballots/2?sheet=display"];

async function reverse(tab) {
  await tab.click("[role=switch]");
  await tab.waitFor(".proof.reversed");
}

async function checkFigures(tab, sheet, colors) {
  const onScreen = await tab.run(() => {
    const { color, backgroundColor } = getComputedStyle(document.querySelector(".proof"));
    return [color, backgroundColor].map((it) => it.match(/\d+/g)).join(" on ");
  });
  assert.equal(onScreen, colors, `${sheet} is ${onScreen} on the screen`);

  const letters = await printLetters(tab);
  const onPaper = [...new Set(letters.map((it) => `${it.ink} on ${it.ground.color}`))].join(" and ");
  assert.equal(onPaper, colors, `${sheet} prints as ${onPaper}, and not as ${colors}`);
  assert.ok(new Set(letters.map((it) => it.ground)).size >= 4, `${sheet} lacks a figure on paper`);
}

await play(async ({ admin, tab }) => {
  await admin.openBallot();
  await admin.openBallot((plan) => (plan.question.sizes = "apart"));
  for (const sheet of sheets) {
    await tab.visit(sheet, ".proof");
    await reverse(tab);
    await checkFigures(tab, sheet, `${light} on ${dark}`);
    await tab.visit(sheet, ".proof");
    await checkFigures(tab, sheet, `${dark} on ${light}`);
  }
});
