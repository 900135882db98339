#!/usr/bin/env node
// Takes a table of exactly 3 MB through the built page: building, reloading, updating and exporting.
import assert from "node:assert/strict";
import { withTab } from "./support/browser.mjs";
import * as editor from "./support/editor.mjs";

const { below, commas, sum, texts } = editor;
const [month, ward, requests, fixed, , population] = editor.listOf(6, (at) => (row) => row[at]);

const names = ["Month", "Ward", "Requests", "Fixed", "Fixed rate", "Population"];
const { rows, text } = editor.fullTable(names, (at) => {
  const months = Math.floor(at / 500);
  const date = `${2000 + Math.floor(months / 12)}-${String((months % 12) + 1).padStart(2, "0")}`;
  const asked = 10 + below(90);
  const done = below(asked);
  return [date, `W${at % 500}`, asked, done, `${Math.round((100 * done) / asked)}%`, 1000 + below(9000)];
});

const latest = rows.filter((row) => month(row) === month(rows.at(-1)));
const headlines = [
  commas(sum(rows, requests)),
  `${((100 * sum(rows, fixed)) / sum(rows, requests)).toFixed(1)}%`,
  commas(sum(latest, population)),
];

const all = commas(rows.length);
const earlier = commas(rows.length - latest.length);
const tally = `Used ${latest.length} of ${all} rows. Omitted ${earlier} from an earlier date.`;
const bars = [...Map.groupBy(rows, ward)]
  .map(([name, own]) => ({ name, total: sum(own, requests) }))
  .sort((a, b) => b.total - a.total || (a.name < b.name ? -1 : 1))
  .slice(0, 10)
  .map(({ name, total }) => `${name} ${commas(total)}`);

await withTab(180, async (tab) => {
  assert.match(await editor.openFile(tab, `${text}\n`), /over 3 MB/);
  await tab.reload();
  assert.equal(await editor.openFile(tab, text), `${all} rows and 6 columns.`);
  await editor.buildPage(tab, "Ward is Category");
  assert.deepEqual(await texts(tab, ".pb-number"), headlines);
  assert.deepEqual(await texts(tab, ".pb-bars li"), bars);
  assert.equal((await texts(tab, ".pb-tally"))[2], tally);

  // The browser has room to keep it.
  await tab.reload();
  assert.deepEqual(await texts(tab, ".pb-number"), headlines);

  // One repeated row among them all is found.
  const lines = text.trimEnd().split("\n");
  await editor.openFile(tab, lines.with(-2, lines.at(-1)).with(1, "").join("\n"));
  await editor.click(tab, "Update this page");
  assert.deepEqual(await texts(tab, ".broken h2"), ["Population"]);
  await editor.click(tab, "Undo");

  const file = await editor.exportPage(tab);
  for (const words of [...headlines, tally]) assert.ok(file.includes(`>${words}<`), words);

  // The settings reach every row, and a level that's true of the table refuses nothing.
  await editor.click(tab, "Columns");
  await editor.pick(tab, "Totals in Ward", "W1");
  await editor.pick(tab, "What Population is a level of", "Ward");
  await editor.click(tab, "Page");
  const [requested, , residents] = await texts(tab, ".pb-number");
  const isWard = (row) => ward(row) !== "W1";
  assert.equal(requested, commas(sum(rows.filter(isWard), requests)));
  assert.equal(residents, commas(sum(latest.filter(isWard), population)));

  // Every kind of block takes a period, and the year before it is compared.
  const year = Number(month(rows.at(-1)).slice(0, 4)) - 1;
  const [now, before] = [year, year - 1].map((it) => rows.filter((row) => isWard(row) && month(row).startsWith(it)));
  for (const block of ["Trend: Requests by year", "Headline: Requests", "Headline: Population", "Ranking: Requests by ward"]) {
    await editor.click(tab, block);
    await editor.click(tab, "Last full year");
    if (!block.startsWith("Trend")) await editor.click(tab, "Compare with a year earlier");
  }

  const changes = await texts(tab, ".pb-change");
  const used = `Used ${commas(now.length + before.length)} of ${all} rows, ${commas(before.length)} of them`;
  assert.equal((await texts(tab, ".pb-number"))[0], commas(sum(now, requests)));
  assert.ok(changes[0].endsWith(` from ${commas(sum(before, requests))} for Jan ${year - 1} to Dec ${year - 1}`));
  assert.equal(changes.filter((it) => /^(Up|Down|Unchanged) /.test(it)).length, 12);
  assert.ok((await texts(tab, ".pb-tally"))[0].startsWith(used));

  // A filter starts with its column's first value, and reaches a comparison too.
  await editor.click(tab, "Headline: Requests");
  await editor.select(tab, "Only rows where", "Ward");
  for (const name of ["W7", "W250", "W499"]) await editor.pick(tab, "Filter values", name);
  const isChosen = (row) => ["W0", "W7", "W250", "W499"].includes(ward(row));
  for (const [mode, isKept] of [["keep", isChosen], ["leave_out", (row) => !isChosen(row)]]) {
    await editor.select(tab, "Is or is not", mode);
    assert.equal((await texts(tab, ".pb-number"))[0], commas(sum(now.filter(isKept), requests)));
    assert.ok((await texts(tab, ".pb-change"))[0].includes(` from ${commas(sum(before.filter(isKept), requests))} `));
  }

  await editor.openFile(tab, text.replaceAll(",W499,", ",X499,"));
  await editor.click(tab, "Update this page");
  assert.match((await texts(tab, ".pickable:first-child .notice li")).at(-1), /“W499” is no longer in the table/);
});

// A spreadsheet's copy of nearly that size, with a wrapped heading, ditto marks and a sum at its end.
const repairs = editor.listOf(270_000, (at) => [`Ward${at % 10}`, at % 3 ? '"' : "Co", below(10)]);
const total = sum(repairs, (row) => row[2]);
const copy = [["Ward", "Contractor", '"Repairs\ndone"'], ...repairs, ["", "", total]];

await withTab(90, async (tab) => {
  await editor.openFile(tab, copy.map((row) => row.join("\t")).join("\n"));
  await editor.buildPage(tab);
  assert.equal((await texts(tab, ".pb-number"))[0], commas(total));
  assert.equal((await texts(tab, ".pb-tally"))[0], "Used 270,000 of 270,001 rows. Omitted 1 total line.");
});
