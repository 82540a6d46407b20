#!/usr/bin/env node
// Every answer comes in seconds, however many wordings a line has and whatever the tree. After
// `stet build`, run this as `SITE=site/tmp/site slow/spellings.mjs`.
import { shapes, timeProject } from "../test/helpers/timing.mjs";

// These rates give a line about 4, 14, 23, 36 and 40 wordings.
for (const rate of [0.005, 0.03, 0.06, 0.15, 0.5]) {
  for (const shape of Object.keys(shapes)) {
    for (const secondSources of [0, 4]) await timeProject(rate, secondSources, shape);
  }
}
