#!/usr/bin/env node
// A page test turns the wheel only in the middle of the canvas. So this turns it over a rack, in
// Chromium.
import assert from "node:assert/strict";
import { mouse, read, wheel, withPage } from "./support/chromium.mjs";

// The labels by the well and the quilt are further apart the closer the view is.
async function spread() {
  const [well, quilt] = await read(".label", "offsetLeft");
  return quilt - well;
}

await withPage(async () => {
  const rack = [104, 82];
  const opening = await spread();
  await mouse("mouseMoved", rack, "none", 0);
  for (let turn = 0; turn < 12; turn++) await wheel(rack, -120);
  assert.ok((await spread()) > 2 * opening, "the wheel didn't zoom in");

  await mouse("mousePressed", rack, "left", 1);
  await mouse("mouseReleased", rack, "left", 0);
  assert.deepEqual(await read(".panel h2", "textContent"), ["Peg rack"]);
  assert.equal((await read(".panel p", "textContent"))[1], "It has made 127 pairs from 1,041 socks.");
});
