// Times what a scholar does with a text of 40 manuscripts and 500 lines.
import assert from "node:assert/strict";
import { execFileSync } from "node:child_process";
import { card, withTab } from "./chromium.mjs";

function spelled(rate, secondSources) {
  const script = `${import.meta.dirname}/spellings.py`;
  return JSON.parse(execFileSync("python3", [script, rate, secondSources], { maxBuffer: 1e7 }));
}

// The trees that a scholar may have drawn for that text. In a wrong one, most passages resist.
export const shapes = {
  right: (links) => links,
  flat: (links) => surviving(links).map(({ book }) => ({ book, source: "archetype" })),
  scrambled: (links) => [
    ...links.filter((link) => link.book.lost),
    ...surviving(links).map(({ book }, at, all) => ({ book, source: all[(at * 11) % all.length].source })),
  ],
};

const surviving = (links) => links.filter((link) => link.book.surviving);

export function timeProject(rate, secondSources, shape) {
  const project = spelled(rate, secondSources);
  project.stemma.links = shapes[shape](project.stemma.links);
  const title = `rate ${rate}, ${secondSources} second sources, ${shape} tree`;
  return withTab(240, (tab) => timeSteps(tab, project, title, secondSources === 0 ? 5 : 15));
}

// Opens the project, drops M41 on M50 and undoes that, and then asks for every other answer that
// takes any counting. It returns the figures after each of the first three.
async function timeSteps(tab, project, title, mostSeconds) {
  const figures = [], times = [];
  let spent = 0;
  async function timed(name, step) {
    await step();
    const seconds = (await tab.clock()) - spent;
    spent += seconds;
    assert.ok(0 < seconds && seconds <= mostSeconds, `${title}: ${name} took ${seconds.toFixed(1)} s`);
    times.push(`${name} ${seconds.toFixed(1)} s`);
    return tab.texts("#changes, #floor");
  }

  figures.push(await timed("opening", () => tab.open(project)));
  await timed("aiming", () => tab.carry("M41", "M50"));
  figures.push(await timed("the drop", () => tab.release()));
  figures.push(await timed("Undo", () => tab.click("[aria-label=Undo]")));
  assert.deepEqual(figures[2], figures[0]);

  // This is one of the books that may have a second source.
  await timed("a panel", () => tab.click(card("M79")));
  await timed("its menus", async () => {
    for (const [menu, items] of [["Move", ".place"], ["second source", ".offer"]]) {
      await tab.click(".actions > button", menu);
      assert.notEqual((await tab.texts(items)).length, 0);
      await tab.click("h1");
    }
  });
  await timed("the findings", async () => {
    await tab.click("button", "Project");
    await tab.click("[role=menuitem]", "findings");
  });
  console.log(`${title}: ${times.join(", ")}`);
  return figures;
}
