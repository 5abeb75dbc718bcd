#!/usr/bin/env node
// A browser's menu may swallow the release of the right button. A page test can't press that button
// and leave it down, so this drives the built site in Chromium.
import assert from "node:assert/strict";
import { drag, mouse, read, scale, withPage } from "./support/chromium.mjs";

// The labels stand on the floor, so they show where the hall is.
const view = () => read(".label", "getBoundingClientRect().toJSON()");

await withPage(async () => {
  const opening = await view();

  // These are a belt, a rack and the floor.
  for (const [x, y] of [[130, 106], [104, 82], [120, 96]]) {
    await drag("right", 2, [[x, y], [x, 70], [74, 70]]);
    assert.deepEqual(await view(), opening, "the right button dragged the hall");

    await mouse("mousePressed", [x, y], "right", 2);
    for (const pixels of [100, 200]) await mouse("mouseMoved", [x + pixels / scale, y], "none", 0);
    assert.deepEqual(await view(), opening, "the hall followed the mouse");
    assert.deepEqual(await read("[aria-label=Undo]", "disabled"), [true]);
  }

  await drag("left", 1, [[130, 106], [130, 94], [88, 94], [74, 76]]);
  assert.deepEqual(await read(".panel h2", "textContent"), ["Fork"], "the next drag drew no loop");
  assert.deepEqual(await view(), opening);

  await drag("middle", 4, [[120, 80], [140, 80]]);
  assert.notDeepEqual(await view(), opening, "the middle button didn't drag the hall");
});
