#!/usr/bin/env node
// Only the mouse's left button touches the picture. A page test has no middle button to press.
import assert from "node:assert/strict";
import { withTab } from "./support/tab.mjs";

await withTab(async (tab) => {
  const clickBay2 = async (button) => {
    await tab.touch(-2.1, 3, button);
    const [bill] = await tab.texts(".bill dd");
    return { bill, canUndo: !(await tab.texts("button:disabled")).includes("Undo") };
  };

  assert.deepEqual(await clickBay2("right"), { bill: "$0.46", canUndo: false });
  assert.deepEqual(await clickBay2("middle"), { bill: "$0.46", canUndo: false });
  assert.deepEqual(await clickBay2("left"), { bill: "$8.46", canUndo: true });
});
