// Times what a scholar does with a text of 40 manuscripts and 500 lines.
import assert from "node:assert/strict";
import { execFileSync } from "node:child_process";
import { card } from "./chromium.mjs";

export function spelled(rate, secondSources) {
  const script = `${import.meta.dirname}/spellings.py`;
  return JSON.parse(execFileSync("python3", [script, rate, secondSources], { maxBuffer: 1e7 }));
}

// Opens the project, drops M41 on M50 and undoes that. It returns the figures after each.
export async function openDropAndUndo(tab, title, project) {
  const mostSeconds = project.stemma.second_links.length === 0 ? 5 : 15;
  const figures = [], times = [];
  async function timed(name, step) {
    const start = await tab.clock();
    await step();
    const seconds = (await tab.clock()) - start;
    assert.ok(seconds <= mostSeconds, `${title}: ${name} took ${seconds.toFixed(1)} s`);
    times.push(`${name} ${seconds.toFixed(1)} s`);
    return tab.texts("#changes, #floor");
  }

  figures.push(await timed("opening", () => tab.open(project)));
  await timed("aiming", async () => {
    await tab.hover(card("M41"));
    await tab.press();
    await tab.hover(card("M50"));
  });
  figures.push(await timed("the drop", () => tab.release()));
  figures.push(await timed("Undo", () => tab.click("[aria-label=Undo]")));
  console.log(`${title}: ${times.join(", ")}`);
  return figures;
}
