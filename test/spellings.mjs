#!/usr/bin/env node
// A text with about 36 wordings to a line is counted in seconds.
import assert from "node:assert/strict";
import { withTab } from "./helpers/chromium.mjs";
import { openDropAndUndo, spelled } from "./helpers/timing.mjs";

await withTab(240, async (tab) => {
  for (const secondSources of [0, 4]) {
    const figures = await openDropAndUndo(tab, `${secondSources} second sources`, spelled(0.15, secondSources));
    assert.deepEqual(figures, [["17476", "17438"], ["17572", "17438"], ["17476", "17438"]]);
  }
});
