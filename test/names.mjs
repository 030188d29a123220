#!/usr/bin/env node
// A name that runs right to left stays in its place. The page's text is in the right order either
// way, so this reads where each character is on the screen.
import assert from "node:assert/strict";
import { play } from "./browser/foundry.mjs";

// This runs in the page. It returns each paragraph that has one of the names, as it's written and
// as it's seen from left to right, with <1> in place of the first name, and so on.
function paragraphsWith(names) {
  const unseen = "[\\s\\p{C}]*";
  const patterns = names.map((it) => new RegExp(it.match(/[^\s\p{C}]/gu).join(unseen), "gu"));
  const blocks = new Map();
  const walker = document.createTreeWalker(document.body, NodeFilter.SHOW_TEXT);
  for (let node; (node = walker.nextNode()); ) {
    let block = node.parentElement;
    while (/^(inline|contents)/.test(getComputedStyle(block).display)) block = block.parentElement;
    if (!blocks.has(block)) blocks.set(block, []);
    for (let at = 0; at < node.length; at++) {
      const range = new Range();
      range.setStart(node, at);
      range.setEnd(node, at + 1);
      const box = [...range.getClientRects()].find((it) => it.width > 0);
      if (box && !/\p{Cf}/u.test(node.data[at])) blocks.get(block).push({ text: node.data[at], box });
    }
  }

  const read = (characters) => characters.map((it) => it.text).join("");
  const shortened = (characters) => read(characters).replace(/(<\d>)\1+/g, "$1");
  return [...blocks.values()].flatMap((characters) => {
    const written = read(characters);
    if (!patterns.some((it) => written.search(it) >= 0)) return [];
    patterns.forEach((pattern, i) => {
      for (const { index, 0: name } of written.matchAll(pattern)) {
        for (const it of characters.slice(index, index + name.length)) it.text = `<${i + 1}>`;
      }
    });

    let line = characters[0].box;
    for (const it of characters) {
      if (it.box.top + it.box.height / 2 > line.bottom) line = it.box;
      it.line = line.top;
    }

    const seen = characters.toSorted((a, b) => a.line - b.line || a.box.left - b.box.left);
    return { written: shortened(characters), seen: shortened(seen) };
  });
}

async function rename(member, now) {
  const { name: was } = await member.call("account/me");
  await member.call("account/rename", { name: { was, now } });
}

await play(async ({ admin, joined, tab }) => {
  const voters = [];
  for (const name of ["ann", "bo", "cy", "di"]) voters.push(await joined(name));
  await admin.openBallot();
  for (const voter of voters) await voter.vote(1);

  async function expectStart(screen, name, start) {
    await tab.visit(screen, "main .caption");
    const [{ seen }] = (await tab.run(paragraphsWith, [name])).filter((it) => it.seen.includes("No. 1"));
    assert.ok(seen.startsWith(start), `with <1> for ${name}, ${screen} reads "${seen}"`);
  }

  for (const isClosed of [false, true]) {
    if (isClosed) await admin.call("closing/close", { number: 1 });
    for (const name of ["ليلى حداد", "דנה כהן"]) {
      await rename(admin, name);
      await expectStart("/ballots/1", name, "Ballot No. 1 · Set by <1> · 4 voted");
      await expectStart("/", name, "No. 1 · <1> · 4 voted");
    }
  }
});
