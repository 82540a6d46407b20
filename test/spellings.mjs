#!/usr/bin/env node
// A text with about 36 wordings to a line is counted in seconds. slow/spellings.mjs tries more.
import assert from "node:assert/strict";
import { timeProject } from "./helpers/timing.mjs";

for (const secondSources of [0, 4]) {
  const figures = await timeProject(0.15, secondSources, "right");
  assert.deepEqual(figures, [["17476", "17438"], ["17572", "17438"], ["17476", "17438"]]);
}

await timeProject(0.15, 0, "flat");
await timeProject(0.15, 0, "scrambled");
