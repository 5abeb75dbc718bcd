#!/usr/bin/env node
// A page test runs a worker's job on the page's own thread, and imitates storage. So this tries the
// built site's real worker and storage in Chromium, on small belts and on nearly the longest.
import assert from "node:assert/strict";
import { setTimeout as sleep } from "node:timers/promises";
import { drag, read, send, withPage } from "./support/chromium.mjs";

const click = (label) => read(`[aria-label='${label}']`, "click()");

async function until(selector) {
  while (!(await read(selector, "textContent").catch(() => null))?.length) await sleep(50);
  return read(selector, "textContent");
}

async function trial() {
  await click("Trial");
  const [score] = await until(".score strong");
  await until(".standing strong");
  return score;
}

await withPage(async () => {
  // The player can draw while a trial runs. This loop takes nearly all the belt that's left.
  await click("Trial");
  const zigzag = Array.from({ length: 24 }, (_, k) => [84, k % 2 ? 130 : 5]);
  await drag("left", 1, [[100, 106], ...zigzag, [74, 66]]);
  assert.deepEqual(await read(".panel h2", "textContent"), ["Fork", "Belts on trial"]);
  assert.deepEqual(await until(".score strong"), ["16,515"]);
  assert.deepEqual(await until(".changed"), ["The belts have changed since this trial."]);

  const score = await trial();
  await sleep(1000);
  await send("Page.reload");
  await until("main:not(:has(.trial)) .equation");
  assert.deepEqual(await read(".mishap", "textContent"), []);
  assert.equal(await trial(), score, "the belts weren't the same after a reload");
  await click("Record book");
  const scores = await read(".feat strong", "textContent");
  assert.deepEqual(scores.toSorted(), [score, "16,515"].sort());

  // A closed rack has to get through the storage and to the worker too.
  await click("Lay out the " + ["first", "second"][scores.indexOf("16,515")]);
  await sleep(500);
  await drag("left", 1, [[54, 11]]);
  await until(".closing");
  await read("[role=switch]", "click()");
  await sleep(500);
  await send("Page.reload");
  await until("main:not(:has(.trial)) .equation");
  assert.equal(await trial(), "15,820");
});
