#!/usr/bin/env node
// Draws strokes that set off in every direction and then turn, and lets the browser judge them.
import assert from "node:assert/strict";

import { runTests, through, untouched } from "./lib/phone.mjs";

const strokeCount = 24;

let seed = 1;
function draw(low, high) {
  seed = (seed * 48271) % 2147483647;
  return low + ((high - low) * seed) / 2147483647;
}

const onward = ([x, y], angle, length) => [x + length * Math.cos(angle), y + length * Math.sin(angle)];

await runTests({
  async "a touch that scrolls changes nothing, and one that sets off sideways paints"(phone) {
    await phone.open(40, "Erase", "Line");
    await phone.scrollTo(400);
    const seen = new Set();
    for (let i = 0; i < strokeCount; i++) {
      // A hook turns so soon that browsers differ on which way it set off.
      const [isHook, isBusy] = [i % 3 === 0, i % 4 !== 0];
      const angle = (2 * Math.PI * (i + draw(0.1, 0.9))) / strokeCount;
      const start = [draw(170, 220), draw(290, 330)];
      const corner = onward(start, angle, isHook ? draw(9, 15) : draw(20, 50));
      const turn = draw(1, 2) * (i % 2 === 0 ? 1 : -1);
      const corners = [start, corner, onward(corner, angle + turn, draw(50, 90))];

      const saved = await phone.saved();
      await phone.touch(through(...corners), isBusy);
      const hasScrolled = (await phone.scrollTop()) !== 400;
      const work = await phone.work();
      const isSideways = Math.abs(Math.cos(angle)) > Math.abs(Math.sin(angle));
      const story = JSON.stringify({ corners: corners.map(point => point.map(Math.round)), isBusy, hasScrolled, work });
      if (hasScrolled || !isSideways) {
        assert.deepEqual(work, untouched, `it painted: ${story}`);
        assert.ok((await phone.saved()) === saved, `it saved a change: ${story}`);
      } else if (!isHook) {
        assert.ok(work.erased > 0 && work.canUndo, `it didn't paint: ${story}`);
      }

      if (isBusy) seen.add(`${isSideways ? "sideways" : "upright"} ${hasScrolled ? "scrolled" : "stayed"}`);
      if (work.canUndo) await phone.press("Undo");
      if (hasScrolled) await phone.scrollTo(400);
    }

    for (const kind of ["upright scrolled", "sideways stayed", "sideways scrolled"]) {
      assert.ok(seen.has(kind), `no busy stroke was of the kind "${kind}"`);
    }
  },
});
