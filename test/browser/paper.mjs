// Prints a tab as Chromium does by default, without backgrounds, and reads the PDF back.
import { inflateSync } from "node:zlib";

// Returns each letter that the page drew itself, with its ink and the rectangle that it lies on.
export async function printLetters(tab) {
  const { data } = await tab.send("Page.printToPDF", { printBackground: false });
  const objects = new Map();
  for (const [, id, body] of atob(data).matchAll(/(\d+) 0 obj\n(.*?)\nendobj/gs)) objects.set(id, body);

  return [...objects.values()]
    .filter((body) => body.startsWith("<</Type /Page\n"))
    .flatMap((page) => lettersOn(objects, page.match(/\/Contents (\d+)/)[1]));
}

function linesOf(object) {
  const [, head, stream] = object.match(/^(.*?) stream\n(.*)\nendstream$/s);
  const bytes = Buffer.from(stream, "latin1");
  return (head.includes("FlateDecode") ? inflateSync(bytes) : bytes).toString("latin1").split("\n");
}

const has = ([x0, y0, x1, y1], [x, y]) => (x - x0) * (x - x1) <= 0 && (y - y0) * (y - y1) <= 0;

// Chromium writes one operator on each line, and nothing here is turned or skewed.
function lettersOn(objects, contents) {
  const [letters, grounds] = [[], [{ color: [255, 255, 255], box: [0, 0, 1e4, 1e4] }]];

  function paint(id, pen) {
    const saved = [];
    let box, start;
    const onPaper = (x, y) => [pen.x + x * pen.across, pen.y + y * pen.up];
    for (const line of linesOf(objects.get(id))) {
      // A letter is drawn in font units, which are far smaller than the page's pixels.
      const isInFontUnits = pen.across < 0.45;
      const words = line.split(" ");
      const n = words.map(Number);
      for (const operator of words) {
        if (operator === "q") saved.push(pen);
        if (operator === "Q") pen = saved.pop();
        if (operator === "rg") pen = { ...pen, color: n.slice(-4, -1).map((it) => Math.round(it * 255)) };
        if (operator === "cm") {
          const [x, y] = onPaper(n[4], n[5]);
          pen = { ...pen, x, y, across: pen.across * n[0], up: pen.up * n[3] };
        }

        if (operator === "re") box = [...onPaper(n[0], n[1]), ...onPaper(n[0] + n[2], n[1] + n[3])];
        if (operator === "c") start ??= onPaper(n[4], n[5]);
        if (operator === "Do") paint(words[0].slice("/X".length), pen);
        if (/^W\*?$/.test(operator) && box) pen = { ...pen, clips: [...pen.clips, box] };
        if (/^f\*?$/.test(operator)) {
          if (box && !isInFontUnits) grounds.push({ color: pen.color, box });
          if (start && isInFontUnits && pen.clips.every((clip) => has(clip, start))) {
            letters.push({ ink: pen.color, ground: grounds.findLast((it) => has(it.box, start)) });
          }
        }

        if (/^(f\*?|S|n)$/.test(operator)) box = start = undefined;
      }
    }
  }

  paint(contents, { x: 0, y: 0, across: 1, up: 1, color: [0, 0, 0], clips: [] });
  return letters;
}
