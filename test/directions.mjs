#!/usr/bin/env node
// Which way a finger sets off settles what it does. Each case holds busy and not, unless it says.
import assert from "node:assert/strict";

import { runTests, through, untouched } from "./lib/phone.mjs";

// The page has no room to scroll, and its rows are these.
//   one two three four five six
//   seven eight nine ten one two
//   three four five six seven eight
//   nine ten
async function openShortPage(phone) {
  await phone.open(2, "Keep", "Word");
  const [one, n, seven] = [await phone.pointOf("one"), await phone.pointOf("ne"), await phone.pointOf("seven")];
  return { one, n, column: n[0] - one[0], row: seven[1] - one[1] };
}

const busyAndNot = test => async phone => {
  for (const isBusy of [false, true]) await test(phone, isBusy);
};

await runTests({
  "a finger that sets off downward keeps nothing, wherever it ends": busyAndNot(async (phone, isBusy) => {
    const { n, column, row } = await openShortPage(phone);
    const [x, y] = [n[0], n[1] + 2 * row];
    for (const corners of [[[x, y]], [[x + 2 * column, y]], [[x, y], [x + 25 * column, y]]]) {
      await phone.touch(through(n, ...corners), isBusy);
      assert.deepEqual(await phone.work(), untouched);
    }
  }),

  "a mouse paints downward": busyAndNot(async (phone, isBusy) => {
    const { n, row } = await openShortPage(phone);
    await phone.drag("mouse", through(n, [n[0], n[1] + 2 * row]), isBusy);
    assert.equal(await phone.poem(), "one seven three");
  }),

  "a pen does as a finger does": busyAndNot(async (phone, isBusy) => {
    const { n, row } = await openShortPage(phone);
    await phone.drag("pen", through(n, [n[0], n[1] + 2 * row]), isBusy);
    assert.deepEqual(await phone.work(), untouched);
    await phone.drag("pen", through(n, await phone.pointOf("three")), isBusy);
    assert.equal(await phone.poem(), "one two three");
  }),

  "a finger paints along a line, as one step of undo": busyAndNot(async (phone, isBusy) => {
    const { one } = await openShortPage(phone);
    await phone.touch(through(one, await phone.pointOf("three")), isBusy);
    assert.equal(await phone.poem(), "one two three");
    await phone.press("Undo");
    assert.deepEqual(await phone.work(), untouched);
  }),

  async "a finger that sets off sideways may turn onto another line, on a page that isn't busy"(phone) {
    const { one, row } = await openShortPage(phone);
    const h = await phone.pointOf("hree");
    await phone.touch(through(one, h, [h[0], h[1] + row]));
    assert.equal(await phone.poem(), "one two three eight");
  },

  "a tap that slips 3 pixels is a tap, even onto the next line": busyAndNot(async (phone, isBusy) => {
    const { column, row } = await openShortPage(phone);
    const [x, y] = await phone.pointOf("wo");
    await phone.touch(through([x, y], [x, y + 3]), isBusy);
    assert.equal(await phone.poem(), "two");

    // This one slips from "two" onto "eight". The margin is 40 to a row's 28.
    const top = await phone.run(() => document.querySelector("#page").getBoundingClientRect().top);
    const edge = top + (row * 40) / 28 + row;
    await phone.touch(through([x + column, edge - 1.5], [x + column, edge + 1.5]), isBusy);
    assert.equal((await phone.work()).kept, "");
  }),
});
