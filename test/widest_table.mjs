#!/usr/bin/env node
// Takes tables of 100 columns and 3 MB through the built page. Each is the worst case for one of
// the searches that compare every column with every other.
import assert from "node:assert/strict";
import { withTab } from "./support/browser.mjs";
import * as editor from "./support/editor.mjs";

const { below, commas, listOf, maxColumns, sum, texts } = editor;
const wards = 100;

const numbered = (name, count) => listOf(count, (at) => `${name} ${at + 1}`);
const yearOf = (at) => 1900 + Math.floor(at / wards);
const lastYear = (rows) => rows.filter((row) => row[0] === rows.at(-1)[0]);

// Each takes under 15 seconds. The limit allows for a slower machine, but not for a freeze.
async function expectPage(names, makeRow, firstHeadline) {
  const { rows, text } = editor.fullTable(["Year", "Ward", ...names], (at) => [
    yearOf(at),
    `W${at % wards}`,
    ...makeRow(at),
  ]);

  await withTab(90, async (tab) => {
    const verdict = await editor.openFile(tab, text);
    assert.equal(verdict, `${commas(rows.length)} rows and ${maxColumns} columns.`);
    await editor.buildPage(tab);
    const headline = firstHeadline(rows);
    assert.equal((await texts(tab, ".pb-number"))[0], headline);

    const file = await editor.exportPage(tab);
    assert.ok(file.includes(`>${headline}<`));
    assert.equal(file.match(/class="pb-name"/g).length, maxColumns);
  });
}

// Any snapshot may be repeated across any category.
await expectPage(
  [...numbered("Population", 49), ...numbered("Label", 49)],
  () => [...listOf(49, () => below(10)), ...listOf(49, () => "abc"[below(3)])],
  (rows) => commas(sum(lastYear(rows), (row) => row[2])),
);

// Any column with decimals may be a rate of two others, and zeros don't show that it isn't.
await expectPage(
  numbered("Spent", 98),
  () => listOf(98, () => (below(10) > 0 ? "0.00" : `${100 + below(900)}.00`)),
  (rows) => commas(sum(rows, (row) => Number(row[2]))),
);

// Any column of dates may divide another, or hide a double.
await expectPage(
  ["Population", ...numbered("Date", 97)],
  (at) => [below(1000), ...listOf(97, () => `${yearOf(at)}-06`)],
  (rows) => commas(sum(lastYear(rows), (row) => row[2])),
);

await withTab(90, async (tab) => {
  const tooWide = `${numbered("Trees", maxColumns + 1).join()}\n1,2`;
  assert.equal(await editor.openFile(tab, tooWide), "This table has more than 100 columns.");
});
