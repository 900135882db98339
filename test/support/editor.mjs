// What an editor does on the page, and tables as large as it allows.
import { existsSync, readFileSync } from "node:fs";
import { join } from "node:path";

// The limits that README.md gives.
export const maxBytes = 3_000_000;
export const maxColumns = 100;
export const maxCells = 3_000_000;

export const listOf = (size, make) => Array.from({ length: size }, (_, at) => make(at));
export const sum = (rows, of) => rows.reduce((total, row) => total + of(row), 0);
export const commas = (number) => number.toLocaleString("en-US");

// Numbers that look random, and are the same on every run.
let state = 1;
export const below = (limit) => (state = (state * 48271) % 2147483647) % limit;

// As many rows as fit, and their text, which blank lines bring to exactly the largest size.
export function fullTable(names, makeRow) {
  const rows = [];
  let text = names.join();
  for (let row = makeRow(0); text.length + row.join().length < maxBytes; row = makeRow(rows.length)) {
    rows.push(row);
    text += `\n${row.join()}`;
  }

  return { rows, text: text.padEnd(maxBytes, "\n") };
}

export function click(tab, label) {
  return tab.until((label) => {
    const nameOf = (it) => it.ariaLabel ?? (it.labels[0] ?? it).textContent.trim();
    const isIt = (it) => !it.disabled && nameOf(it) === label;
    const button = [...document.querySelectorAll("button, [type=checkbox], [type=radio]")].find(isIt);
    button?.click();
    return button !== undefined;
  }, label);
}

// Picks an option of the select that has this label.
export function select(tab, label, value) {
  return tab.until((label, value) => {
    const isIt = (it) => (it.ariaLabel ?? it.labels[0]?.textContent.trim())?.startsWith(label);
    const field = [...document.querySelectorAll("select")].find(isIt);
    if (!field) return false;
    field.value = value;
    field.dispatchEvent(new Event("input", { bubbles: true }));
    return field.dispatchEvent(new Event("change", { bubbles: true }));
  }, label, value);
}

// Types a value into a picker of several, and picks it.
export async function pick(tab, label, value) {
  await tab.until((label, value) => {
    const input = document.querySelector(`input[aria-label="${label}"]`);
    if (!input) return false;
    input.focus();
    input.value = value;
    return input.dispatchEvent(new InputEvent("input", { bubbles: true }));
  }, label, value);
  await tab.until((value) => {
    const options = [...document.querySelectorAll("[role=option]")];
    const option = options.find((it) => it.textContent.trim() === value);
    option?.click();
    return option !== undefined;
  }, value);
}

// Waits until something matches.
export function texts(tab, selector) {
  return tab.until((selector) => {
    const found = [...document.querySelectorAll(selector)];
    return found.length > 0 && found.map((it) => it.textContent.replace(/\s+/g, " ").trim());
  }, selector);
}

// Returns what the dialog says about the file.
export async function openFile(tab, text) {
  await click(tab, "Paste a table");
  await tab.until((text) => {
    const input = document.querySelector("dialog input[type=file]");
    if (!input) return false;
    const transfer = new DataTransfer();
    transfer.items.add(new File([text], "table.csv"));
    input.files = transfer.files;
    return input.dispatchEvent(new Event("change", { bubbles: true }));
  }, text);
  return (await texts(tab, ".verdict b, .verdict .danger:not(:empty)"))[0];
}

// `corrections` are the buttons to press under Columns.
export async function buildPage(tab, ...corrections) {
  await click(tab, "Start a new page");
  for (const label of corrections) await click(tab, label);
  await click(tab, "Confirm all and build the page");
}

export async function exportPage(tab) {
  await click(tab, "Export");
  const path = join(tab.downloads, "untitled-dataset.html");
  while (!existsSync(path)) await tab.until(() => true);
  return readFileSync(path, "utf8");
}
