#!/usr/bin/env node
// A page test imitates storage, and always agrees to leave. So this has two real tabs in Chromium,
// and a player who stays.
import assert from "node:assert/strict";
import { once } from "node:events";
import { setTimeout as sleep } from "node:timers/promises";
import { drag, events, openTab, read, send, turnTo, withPage } from "./support/chromium.mjs";

const notice = "Another tab has saved different belts. A change here will save these belts instead.";

async function until(selector, wanted) {
  while (`${await read(selector, "textContent").catch(() => null)}` !== wanted) await sleep(50);
}

async function stayAt(step) {
  const question = once(events, "Page.javascriptDialogOpening");
  const leaving = send(step);
  assert.equal((await question)[0].type, "beforeunload");
  await send("Page.handleJavaScriptDialog", { accept: false });
  await leaving;
}

await withPage(async (first) => {
  const second = await openTab();

  // A browser asks only on behalf of a page that the player has touched.
  await turnTo(first);
  await drag("left", 1, [[185, 60]]);
  await read("[aria-label='Start over']", "click()");
  await read("[role=menuitem]:nth-child(2)", "click()");
  await until("footer small", "12 left");

  await turnTo(second);
  await until(".mishap p", notice);
  await drag("left", 1, [[54, 11]]);
  await until(".panel h2", "Peg rack");
  await read("[role=switch]", "click()");
  await until(".mishap p", "");

  // The first tab is closed from the second, without being looked at.
  await sleep(2000);
  await turnTo(first, { toFront: false });
  await stayAt("Page.close");

  await turnTo(first);
  await until(".mishap p", notice);
  await read(".mishap button", "click()");
  await until(".mishap p", "");
  await stayAt("Page.reload");
  assert.deepEqual(await read("footer small", "textContent"), ["12 left"]);
  assert.deepEqual(await read("[aria-label=Undo]", "disabled"), [false]);

  await turnTo(second);
  await send("Page.reload");
  await until(".label strong", "46,688,554,206");
});
