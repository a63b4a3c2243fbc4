#!/usr/bin/env node
// The story and the ledger leave the house clear, whatever the browser's font size.
import assert from "node:assert/strict";
import { withTab } from "./support/tab.mjs";

// The shingles fall by half a meter in each meter from the ridge, and snow lies up to this deep on them.
const cover = 0.44;

// The house is clear if the notes are off the picture, or above its outline all along their width.
async function expectHouseClear(tab, where) {
  const [[picture], notes, pixel] = [await tab.boxes("canvas"), await tab.boxes(".note"), await tab.wholeHouse()];
  for (let tenths = -47; tenths <= 47; tenths++) {
    const top = pixel(tenths / 10, 5.24 - Math.abs(tenths) / 20 + cover);
    const isCovered = notes.some((note) => note.left < top.x && top.x < note.right && note.bottom > top.y && note.top < picture.bottom - 0.5);
    assert.ok(!isCovered, `${where}, a note covers the roof at ${tenths / 10} m`);
  }
}

await withTab(async (tab) => {
  await tab.resize(1280, 760, 24);
  const [before] = await tab.boxes("canvas");
  await tab.touch(-3.2, 2.55);
  assert.deepEqual(await tab.texts(".notice [aria-pressed=true]"), ["Trace west stain"]);
  assert.deepEqual(await tab.boxes("canvas"), [before], "The trace has moved the picture");
  await expectHouseClear(tab, "During a trace");
  assert.ok((await tab.wholeHouse())(4.6, 2.7).y < 760, "The dams are below the window");

  for (const x of [-3.9, 3.9]) await tab.touch(x, 2.72);
  assert.deepEqual(await tab.texts(".vents [aria-pressed=true]"), ["West", "East"]);

  // Bays 0 and 1 have a layer already, and bay 2 has none, so each new layer is charged for.
  for (const bay of [0, 1, 2]) {
    await tab.touch(0.6 * bay - 3.3, 3);
    assert.equal((await tab.texts(".bill dd"))[1], `$${8 * (bay + 1)}.00`);
  }

  // The story is at its tallest in a trace, and with a button for each of three stains.
  await tab.refit([0, 1, 2, 9, 10, 11]);
  await tab.press(...Array(5).fill("Skip to the week's end"));
  assert.equal((await tab.texts(".notice button")).length, 3);
  for (const font of [16, 18, 20, 24]) {
    // Those that are counted in rems are the smallest in which the notes lie over the picture.
    const smallest = [[80, 44], [82, 39]].map((size) => size.map((rems) => rems * font));
    for (const [width, height] of [[390, 800], [1001, 621], [1024, 768], [1280, 630], [1280, 760], [1440, 900], [1920, 1080], ...smallest]) {
      await tab.resize(width, height, font);
      await tab.press("Trace west stain 1", "Trace west stain 2");
      assert.match((await tab.texts(".story"))[0], /where the insulation is missing/);
      await expectHouseClear(tab, `At ${width} by ${height} with ${font}-pixel text`);
    }
  }
});
