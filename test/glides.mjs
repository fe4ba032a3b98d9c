#!/usr/bin/env node
// A touch that stops a glide paints nothing, however late a busy page hears of either.
import assert from "node:assert/strict";

import { runTests, sleep, through, untouched } from "./lib/phone.mjs";

const flick = through([190, 480], [190, 200]);
const gestures = { tap: [[100, 210]], sweep: through([100, 210], [250, 210]) };

// Each of these moves the page, and makes the gesture before it can have come to rest.
const stalls = {
  async "from before the flick until after the touch"(phone, gesture) {
    await phone.keepBusy(1000);
    const answers = await phone.slide(flick);
    await sleep(400);
    await Promise.all([...answers, ...(await phone.slide(gesture))]);
  },

  // With a real glide it's a race whether another move is heard in time, so this is the last one.
  async "between its last move and hearing the touch"(phone, gesture) {
    const movedAt = await phone.run(async () => {
      const blotter = document.querySelector("#blotter");
      blotter.scrollTo({ top: 280 });
      await new Promise(resolve => blotter.addEventListener("scroll", resolve, { once: true }));
      return Date.now();
    });
    await phone.keepBusy(400);
    await Promise.all(await phone.slide(gesture, movedAt + 20));
  },
};

const tests = {
  async "a page with no room can't glide, so a tap straight after a flick paints"(phone) {
    await phone.open(2, "Keep", "Word");
    const [x, y] = await phone.pointOf("wo");
    await phone.keepBusy(500);
    const answers = await phone.slide(through([x, y], [x, y + 60]));
    await sleep(100);
    await Promise.all([...answers, ...(await phone.slide([[x, y]]))]);
    await phone.settle();
    assert.equal(await phone.poem(), "two");
  },
};

for (const [when, stall] of Object.entries(stalls)) {
  for (const [name, gesture] of Object.entries(gestures)) {
    tests[`a ${name} on a gliding page paints nothing, if it's busy ${when}`] = async phone => {
      await phone.open(150, "Erase", "Line");
      await stall(phone, gesture);
      await phone.settle();
      assert.ok((await phone.scrollTop()) > 200);
      assert.deepEqual(await phone.work(), untouched);
      await phone.touch(gesture, true);
      assert.ok((await phone.work()).erased > 20);
    };
  }
}

await runTests(tests);
