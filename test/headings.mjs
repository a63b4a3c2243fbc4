#!/usr/bin/env node
// Each figure in the comparison can be seen with its heading, without scrolling sideways.
import assert from "node:assert/strict";
import { isInside, withTab } from "./support/tab.mjs";

const headings = [
  "Layers", "Open vents", "Thermostat", "Leaked", "Insulation", "Vents", "Raking", "Shingles", "Heating", "Ceiling", "Total",
];

// Each line of text in the table, including what a style sheet adds, with its box.
async function linesOfText(tab) {
  const { documents: [page], strings } = await tab.send("DOMSnapshot.captureSnapshot", { computedStyles: [] });
  const { layoutIndex, bounds, start, length } = page.textBoxes;
  const isInTable = (node) => node >= 0 && (strings[page.nodes.nodeName[node]] === "TABLE" || isInTable(page.nodes.parentIndex[node]));
  return layoutIndex.flatMap((index, line) => {
    if (!isInTable(page.layout.nodeIndex[index])) return [];
    const [x, y, width, height] = bounds[line];
    const [left, top] = [x - page.scrollOffsetX, y - page.scrollOffsetY];
    const text = strings[page.layout.text[index]].substr(start[line], length[line]).trim();
    return { text, left, top, right: left + width, bottom: top + height };
  });
}

// What she reads for each of the last try's figures: the words that are in its cell, after any that
// head its column. A word that's broken over two lines reads as two.
async function readLastTry(tab) {
  const lines = await linesOfText(tab);
  const [table] = await tab.boxes(".standings");
  const columns = await tab.boxes(".standings th:not(:first-child)");
  const cells = await tab.boxes(".standings tbody tr:last-child td:not(:first-child)");
  return cells.map((cell, index) => [columns[index], cell]
    .flatMap((box) => lines.filter((line) => line.text !== "" && isInside(line, box) && isInside(line, table)))
    .map((line) => line.text)
    .join(" "));
}

async function expectHeadings(tab, width, height, font) {
  await tab.resize(width, height, font);
  const figures = await tab.texts(".standings tbody tr:last-child td:not(:first-child)");
  const expected = headings.map((heading, index) => `${heading} ${figures[index]}`);
  const read = await readLastTry(tab);
  assert.deepEqual(read, expected, `At ${width} by ${height} with ${font}-pixel text, she reads: ${read.join(", ")}`);
}

await withTab(async (tab) => {
  await tab.press("Skip to the week's end", "Compare");
  await tab.waitFor(".standings");
  for (const [width, height] of [[320, 760], [640, 760], [641, 760], [768, 1024], [667, 375], [769, 760]]) {
    await expectHeadings(tab, width, height, 16);
    assert.deepEqual((await readLastTry(tab)).slice(8), ["Heating $17.91", "Ceiling $238.17", "Total $256.08"]);
  }

  // Three weeks give the longest figures. The table changes its form at a whole number of rems, so
  // each of those is tried, and the pixel after it.
  await tab.press("Close", "Skip to the week's end", "Skip to the week's end", "Compare");
  await tab.waitFor(".standings");
  await tab.run(() => {
    const day = document.querySelector(".day input");
    day.value = 21;
    day.dispatchEvent(new Event("input", { bubbles: true }));
  });
  assert.equal((await tab.texts(".standings td")).at(-1), "$1,457.23");
  for (const font of [16, 20, 24]) {
    await expectHeadings(tab, 320, 760, font);
    for (let rems = Math.ceil(320 / font); rems <= 80; rems++) {
      await expectHeadings(tab, rems * font, 760, font);
      await expectHeadings(tab, rems * font + 1, 760, font);
    }
  }
});
