#!/usr/bin/env node
// The most rows and cells that 3 MB can hold: 100 column names, and then one digit to a line.
// It takes over a minute, so run it by hand: stet build && SITE=site/tmp/site slow/most_cells.mjs
import assert from "node:assert/strict";
import { withTab } from "../test/support/browser.mjs";
import * as editor from "../test/support/editor.mjs";

const { below, commas, listOf, maxColumns, sum, texts } = editor;
const names = listOf(maxColumns, (at) => `Trees ${at + 1}`);
const { rows, text } = editor.fullTable(names, () => [below(10)]);
const all = commas(rows.length);

await withTab(400, async (tab) => {
  assert.equal(await editor.openFile(tab, text), `${all} rows and ${maxColumns} columns.`);
  await editor.buildPage(tab);
  assert.equal((await texts(tab, ".pb-number"))[0], commas(sum(rows, (row) => row[0])));
  assert.equal((await texts(tab, ".pb-tally"))[0], `Used ${all} of ${all} rows. Omitted 0.`);
});
