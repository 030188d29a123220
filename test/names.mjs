#!/usr/bin/env node
// A name that runs right to left stays in its place. The page's text is in the right order either
// way, so this reads where each character is on the screen.
import assert from "node:assert/strict";
import { play } from "./browser/foundry.mjs";

// This runs in the page. It returns each paragraph that has one of the names, as it's written and
// as it's seen from left to right, with <1> in place of the first name, and so on.
function paragraphsWith(names) {
  const unseen = "[\\s\\p{C}]*";
  const patterns = names.map((it) => new RegExp(it.match(/[^\s\p{C}]/gu).join(unseen), "gu"));
  const blocks = new Map();
  const walker = document.createTreeWalker(document.body, NodeFilter.SHOW_TEXT);
  for (let node; (node = walker.nextNode()); ) {
    let block = node.parentElement;
    while (/^(inline|contents)/.test(getComputedStyle(block).display)) block = block.parentElement;
    blocks.set(block, [...(blocks.get(block) ?? []), node]);
  }

  const range = new Range();
  const charactersOf = (node) =>
    node.data.split("").flatMap((text, at) => {
      range.setStart(node, at);
      range.setEnd(node, at + 1);
      const box = [...range.getClientRects()].find((it) => it.width > 0);
      return box && !/\p{Cf}/u.test(text) ? { text, box } : [];
    });

  const read = (characters) => characters.map((it) => it.text).join("");
  const shortened = (characters) => read(characters).replace(/(<\d>)\1+/g, "$1");
  const hasName = (nodes) => patterns.some((it) => nodes.map((node) => node.data).join("").match(it));
  return [...blocks.values()].filter(hasName).flatMap((nodes) => {
    const characters = nodes.flatMap(charactersOf);
    if (characters.length === 0) return [];
    const written = read(characters);
    patterns.forEach((pattern, i) => {
      for (const { index, 0: name } of written.matchAll(pattern)) {
        for (const it of characters.slice(index, index + name.length)) it.text = `<${i + 1}>`;
      }
    });

    let line = characters[0].box;
    for (const it of characters) {
      if (it.box.top + it.box.height / 2 > line.bottom) line = it.box;
      it.line = line.top;
    }

    const seen = characters.toSorted((a, b) => a.line - b.line || a.box.left - b.box.left);
    return { written: shortened(characters), seen: shortened(seen) };
  });
}

async function rename(member, now) {
  const { name: was } = await member.call("account/me");
  await member.call("account/rename", { name: { was, now } });
}

// Each makes a name from a word that runs right to left. A name that's pasted in can bring unseen
// characters, which turn the text around, open or close an isolate, or end the paragraph.
const spellings = {
  plain: (word) => word,
  "after a digit": (word) => `7 ${word}`,
  "after a Latin word": (word) => `Al ${word}`,
  overridden: (word) => `\u202e${word}`,
  "left open": (word) => `\u2067\u2067${word}`,
  "closed early": (word) => `\u2069\u202e${word}`,
  "two paragraphs": (word) => `Al\u2029\u202e${word}`,
};

// Holds a ballot by size, in which that many put the flattest first, and the rest put it last.
async function hold(admin, voters, labels, forFlattest) {
  const number = await admin.openBallot((plan) => {
    plan.question.sizes = "apart";
    plan.versions.forEach((it, i) => (it.label = labels[i]));
  });
  for (const [i, voter] of voters.entries()) {
    for (const sheet of ["text", "display"]) {
      const ranking = await voter.flattestFirst(number, sheet);
      await voter.vote(number, sheet, i < forFlattest[sheet] ? ranking : ranking.reverse());
    }
  }

  await admin.call("closing/close", { number });
  return number;
}

// Every paragraph that has a person's name or a version's label has to be seen as it's written.
async function checkEveryScreen(admin, voters, tab) {
  const moved = [];
  for (const [i, [spelling, spell]] of Object.entries(spellings).entries()) {
    // The last letter tells these from the earlier rounds' names.
    const names = ["ليلى حداد", "דנה כהן", "קל", "רחב", "עגול"].map((it) => spell(it + "אבגדהוז"[i]));
    const [lead, invitee, ...labels] = names;
    async function check(screen) {
      const found = await tab.run(paragraphsWith, names);
      assert.ok(found.length > 0, `${screen} shows no name`);
      for (const it of found) if (it.seen !== it.written) moved.push(`${spelling}: ${it.seen}`);
    }

    const email = `guest${i}@example.com`;
    await rename(admin, lead);
    await admin.call("people/invite", { name: invitee, email, role: "member" });
    const ballots = [
      await admin.openBallot(),
      await hold(admin, voters, labels, { text: 4, display: 4 }), // a win at both sizes
      await hold(admin, voters, labels, { text: 4, display: 2 }), // a win, and a tie of three
      await hold(admin, voters, labels, { text: 3, display: 0 }), // luck, and a win
    ];
    for (const screen of ["/", ...ballots.map((it) => `/ballots/${it}`), "/people"]) {
      await tab.visit(screen, "main li");
      await check(screen);
    }

    await tab.click(`[aria-label="Delete ${email}"]`);
    await tab.waitFor("dialog[open]");
    await check("the question");
  }

  assert.ok(moved.length === 0, `a name moves other text:\n${[...new Set(moved)].join("\n")}`);
}

await play(async ({ admin, joined, tab }) => {
  const voters = [];
  for (const name of ["ann", "bo", "cy", "di"]) voters.push(await joined(name));
  await admin.openBallot();
  for (const voter of voters) await voter.vote(1);
  await checkEveryScreen(admin, voters, tab);

  async function expectStart(screen, name, start) {
    await tab.visit(screen, "main .caption");
    const [{ seen }] = (await tab.run(paragraphsWith, [name])).filter((it) => it.seen.includes("No. 1 "));
    assert.ok(seen.startsWith(start), `with <1> for ${name}, ${screen} reads "${seen}"`);
  }

  for (const isClosed of [false, true]) {
    if (isClosed) await admin.call("closing/close", { number: 1 });
    for (const name of ["ليلى حداد", "דנה כהן"]) {
      await rename(admin, name);
      await expectStart("/ballots/1", name, "Ballot No. 1 · Set by <1> · 4 voted");
      await expectStart("/", name, "No. 1 · <1> · 4 voted");
    }
  }
});
