#!/usr/bin/env node
// Takes tables of short lines through the built page, on both sides of the limit on cells.
import assert from "node:assert/strict";
import { withTab } from "./support/browser.mjs";
import * as editor from "./support/editor.mjs";

const { below, commas, listOf, maxCells, maxColumns, sum, texts } = editor;
const namesOf = (width) => listOf(width, (at) => `Trees ${at + 1}`);

// Each refusal takes about a second. The limit allows for a slower machine, but not for a freeze.
for (const lines of [maxCells / maxColumns + 1, 1_400_000]) {
  await withTab(20, async (tab) => {
    const before = await texts(tab, ".pb-number");
    const verdict = await editor.openFile(tab, namesOf(maxColumns).join() + "\n1".repeat(lines));
    assert.match(verdict, /more than 3,000,000 cells/);
    await editor.click(tab, "Cancel");
    assert.deepEqual(await texts(tab, ".pb-number"), before);
  });
}

// The most columns that the limit allows, and then the most rows.
const widest = listOf(maxCells / maxColumns, () => [below(10)]);
const tables = [
  { width: maxColumns, rows: widest, text: [namesOf(maxColumns), ...widest].join("\n") },
  { width: 2, ...editor.fullTable(namesOf(2), () => [below(10)]) },
];

for (const { width, rows, text } of tables) {
  await withTab(90, async (tab) => {
    const all = commas(rows.length);
    assert.equal(await editor.openFile(tab, text), `${all} rows and ${width} columns.`);
    await editor.buildPage(tab);
    assert.equal((await texts(tab, ".pb-number"))[0], commas(sum(rows, (row) => row[0])));
    assert.equal((await texts(tab, ".pb-tally"))[0], `Used ${all} of ${all} rows. Omitted 0.`);
  });
}
