#!/usr/bin/env node
// Every name, label and wording here runs from right to left. On each screen, all that's on a line
// has to be drawn in the order in which it was written.
import assert from "node:assert/strict";
import { card, withTab } from "./helpers/chromium.mjs";

// Hebrew, Arabic, Syriac and Samaritan. One ends in a number, and one is too long for a card.
const names = ["א", "ב2", "أ", "ب", "ܐ", "ࠀ", "אבגדהוזחטיכלמנ"];
const [a, b, c, d, e, f, g] = names;
const wordings = { x: "אלון", X: "אלון3", y: "دردار", "?": "" };

// One scribe used two sources, the last two books belong together, and one passage is a tie.
const passages = "xxxyyxx xxxyyxx xxxyyxx xxyxyxx xxyxyxx xxyxyxx xxxxxyy xxxxxyy xxxxxyy xyX?yX?".split(" ");
const rows = passages.map((row, at) => [`שורה${at}`, ...[...row].map((mark) => wordings[mark])]);
const table = [["Passage", ...names], ...rows].join("\n");
const copies = (source, books) => books.map((book) => ({ book, source }));
const surviving = (...some) => some.map((name) => ({ surviving: name }));
const links = [
  ...copies("archetype", [{ lost: "α" }, { lost: "β" }, ...surviving(f, g)]),
  ...copies({ lost: "α" }, surviving(a, b, c)),
  ...copies({ lost: "β" }, surviving(d, e)),
];
const project = { title: "ספר", table: { text: table }, stemma: { links, second_links: [] } };

// This runs in the page. It returns the text of each block in which something is drawn to the left
// of what comes before it. A word that runs from right to left counts as one thing.
function turnedRound() {
  const things = /[\u0590-\u08ff][\u0590-\u08ff\d…]*|[^\s\p{Cf}]/gu;
  const lastIn = new Map(), found = new Set();
  const walker = document.createTreeWalker(document.body, NodeFilter.SHOW_TEXT);
  for (let node; (node = walker.nextNode()); ) {
    let block = node.parentElement;
    while (!block.matches("text") && getComputedStyle(block).display === "inline") block = block.parentElement;
    for (const thing of node.data.matchAll(things)) {
      const range = new Range();
      range.setStart(node, thing.index);
      range.setEnd(node, thing.index + thing[0].length);
      const box = range.getBoundingClientRect(), last = lastIn.get(block);
      if (box.width === 0 || range.getClientRects().length === 0) continue;
      const isSameLine = last && Math.abs(box.y + box.height / 2 - last.y - last.height / 2) < box.height / 3;
      if (isSameLine && box.right < last.right - 1) found.add(block.textContent);
      lastIn.set(block, box);
    }
  }

  return [...found];
}

await withTab(240, async (tab) => {
  const wrong = new Set();
  async function look(shown) {
    assert.notEqual((await tab.texts(shown)).length, 0, `${shown} isn't shown`);
    for (const text of await tab.run(turnedRound)) wrong.add(text);
  }

  await tab.open(project);
  for (const shown of [".misplaced", ".two-sources", ".suggested-arrow"]) await look(shown);
  await tab.click(".try", "Draw");
  for (const passage of [0, 9]) {
    await tab.click(`#tile-${passage}`);
    await look(".inferences");
  }

  for (const book of ["α", c, e]) {
    await tab.click(card(book));
    for (const [menu, items] of [["Move", ".place"], ["second source", ".offer"]]) {
      await tab.click(".actions > button", menu);
      await look(items);
      await tab.click("h1");
    }
  }

  // A lost book's preview gives every wording, and a manuscript's only its own.
  for (const [book, onto] of [["β", a], [g, f], [a, b]]) {
    await tab.carry(book, "Ω");
    await look(".preview");
    await tab.hover(card(onto));
    await look(".preview .sum");
    await tab.release();
    await look(".last-move");
  }

  await tab.click("button", "Columns");
  await look("[type=checkbox]");

  await tab.run((text) => {
    const dataTransfer = new DataTransfer();
    dataTransfer.items.add(new File([text], "saved.json"));
    document.querySelector("main").dispatchEvent(new DragEvent("drop", { dataTransfer, bubbles: true }));
  }, JSON.stringify({ ...project, title: "ספר2" }));
  await tab.click("button", "Use your own table");
  await look(".toast");
  const many = Array.from({ length: 40 }, (_, at) => `אב${at}`);
  for (const [text, said] of [
    [table, ".success"],
    [`Passage,${many}\n1,oak`, ".success"],
    [`Passage,${a},${b}\n${c},oak,ash,`, ".warning"],
    [`Passage,${a},${b}\n${c},oak,ash,elm`, ".danger"],
    [`Passage,${b},${b}\n1,oak,ash`, ".danger"],
  ]) {
    await tab.type("#table-text", text);
    await look(`.check ${said}`);
  }

  assert.deepEqual([...wrong], []);
});
