#!/usr/bin/env node
// Lays out numbers of every length at many widths, in the preview and in the exported page.
import assert from "node:assert/strict";
import { withTab } from "./support/browser.mjs";
import * as editor from "./support/editor.mjs";

const { click, listOf, texts } = editor;
const widths = [320, 340, 364, 390, 480, 560, 720, 979, 980, 1100, 1400, 2000];

// A column for each number of digits that a cell can have, with each kind of sign and ending.
const forms = [(it) => it, (it) => `$${it}`, (it) => `-€${it}.25`, (it) => `-${it}`];
const cells = listOf(15, (at) => forms[at % 4]("8".repeat(at + 1)));
const names = listOf(15, (at) => `Spend ${at + 1}`);

// The last is the longest percentage that two cells can give.
const rows = ["Parks", "Schools"].map((name) => [name, ...cells, "0.000001", "1%"]);
const text = [["Department", ...names, "Base", "Rate"], ...rows].join("\n");

// Returns what's wrong with the headlines' numbers and the ring's, when they're set in `font`.
function findFaults(font) {
  const page = document.querySelector(".published");
  font ? page.style.setProperty("--serif", font) : page.style.removeProperty("--serif");
  const root = document.documentElement;
  const faults = root.scrollWidth > root.clientWidth ? ["the page scrolls sideways"] : [];
  for (const number of page.querySelectorAll(".pb-number b, .pb-ring b")) {
    const digits = document.createTreeWalker(number, NodeFilter.SHOW_TEXT).nextNode();
    const range = document.createRange();
    range.selectNode(digits);
    const lines = range.getClientRects();
    const room = number.closest("p").getBoundingClientRect();
    if (lines.length > 1) faults.push(`${digits.data} is split`);
    if (lines[0].left < room.left - 0.5 || lines[0].right > room.right + 0.5) faults.push(`${digits.data} sticks out`);

    // Only a number that would fill most of its room may be made smaller.
    const size = parseFloat(getComputedStyle(digits.parentElement).fontSize);
    const usual = number.closest(".pb-ring") ? 20 : Math.min(Math.max(26, 0.19 * room.width), 50);
    const isShrunk = size < usual - 0.1;
    if (size > usual + 0.1 || (isShrunk && lines[0].width < 0.8 * room.width)) faults.push(`${digits.data} is ${size}px`);
  }

  return faults;
}

// Readers' fonts differ, and this one's digits are among the widest.
async function expectWhole(tab, place) {
  for (const width of widths) {
    await tab.resize(width);
    for (const font of ["DejaVu Serif", ""]) {
      assert.deepEqual(await tab.until(findFaults, font), [], `in the ${place}, at ${width} pixels ${font}`);
    }
  }
}

await withTab(120, async (tab) => {
  await editor.openFile(tab, text);
  await click(tab, "Start a new page");
  await click(tab, "Base is Count");
  await editor.select(tab, "Numerator of Rate", "Spend 15");
  await editor.select(tab, "Denominator of Rate", "Base");
  await editor.select(tab, "Scale of Rate", "hundred");
  await click(tab, "Confirm all and build the page");
  await click(tab, "Ranking: Spend 1 by department");
  await editor.select(tab, "Show", "Spend 14");
  await click(tab, "Shares of the whole");
  await click(tab, "Add a ranking");
  await editor.select(tab, "Show", "Rate");
  for (let count = 3; count < 18; count++) await click(tab, "Add a headline");

  const numbers = await texts(tab, ".pb-number, .pb-ring b");
  assert.equal(numbers.length, 19);
  for (const number of ["16", "−€1,777,777,777,777,776.50", "−88,888,888,888,888,825,000,000%"]) {
    assert.ok(numbers.includes(number), `${number} among ${numbers.join(" ")}`);
  }

  await expectWhole(tab, "preview");
  await tab.show(await editor.exportPage(tab));
  assert.deepEqual(await texts(tab, ".pb-number, .pb-ring b"), numbers);
  await expectWhole(tab, "exported page");
});
