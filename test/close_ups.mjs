#!/usr/bin/env node
// A close-up shows each of its labels whole, and the place that it points at, wherever the pond lies.
import assert from "node:assert/strict";
import { isInside, overlaps, withTab } from "./support/tab.mjs";

const windows = [[320, 568], [390, 800], [667, 375], [1024, 768], [1280, 630], [1280, 760], [1280, 1400], [1920, 1080]];

async function expectLabels(tab, where) {
  const [picture] = await tab.boxes("canvas");
  const [texts, labels] = [await tab.texts(".label"), await tab.boxes(".label")];
  const pins = await tab.boxes(".pin");
  const covers = await tab.boxes(".note, .viewpoints");
  assert.ok(texts.some((text) => text.startsWith("Pond")), `${where}, no pond is measured`);
  for (const [index, label] of labels.entries()) {
    const withStem = { ...label, bottom: pins[index].bottom };
    assert.ok(isInside(withStem, picture), `${where}, "${texts[index]}" isn't all in the picture`);
    assert.ok(!covers.some((cover) => overlaps(cover, withStem)), `${where}, "${texts[index]}" is covered`);
    assert.ok(labels.every((other) => other === label || !overlaps(other, label)), `${where}, "${texts[index]}" meets another label`);
  }
}

async function tryEveryWindow(tab, pond) {
  for (const font of [16, 24]) {
    for (const [width, height] of windows) {
      await tab.resize(width, height, font);
      assert.ok((await tab.boxes("canvas"))[0].width <= width, `The picture is wider than a window of ${width}`);
      for (const eave of ["West eave", "East eave"]) {
        await tab.press(eave);
        await tab.frames(4);
        await expectLabels(tab, `With the pond ${pond}, in "${eave}" at ${width} by ${height} with ${font}-pixel text`);
      }
    }
  }
}

await withTab(async (tab) => {
  await tryEveryWindow(tab, "at the eave");

  // Water freezes where it meets the first full bay, and ponds above that.
  for (const full of [2, 3, 5]) {
    await tab.refit([...Array(12).keys()].filter((bay) => bay < full || bay >= 12 - full));
    await tab.press("Replay the week", "Skip to the week's end");
    await tryEveryWindow(tab, `above ${full} full bays`);
  }
});
