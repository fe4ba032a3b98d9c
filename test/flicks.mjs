#!/usr/bin/env node
// Flicks on a long page that's too busy to hear of them in time.
import assert from "node:assert/strict";

import { runTests, sleep, through, untouched } from "./lib/phone.mjs";

const upward = through([190, 480], [190, 200]);

await runTests({
  async "a flick scrolls a busy page, and erases nothing"(phone) {
    await phone.open(150, "Erase", "Line");
    await phone.touch(upward, true);
    assert.ok((await phone.scrollTop()) > 200);
    assert.deepEqual(await phone.work(), untouched);
    await phone.load();
    assert.deepEqual(await phone.work(), untouched);
  },

  async "a flick back keeps nothing, and a tap on the still page then does"(phone) {
    await phone.open(150, "Keep", "Word");
    await phone.scrollTo(2000);
    await phone.touch(upward.toReversed(), true);
    assert.ok((await phone.scrollTop()) < 1800);
    assert.deepEqual(await phone.work(), untouched);
    await sleep(600);
    await phone.touch([await phone.pointOf("ten")]);
    assert.equal(await phone.poem(), "ten");
  },

  async "a short flick on a busy page that's pinched larger erases nothing"(phone) {
    await phone.open(150, "Erase", "Line");
    await phone.send("Emulation.setPageScaleFactor", { pageScaleFactor: 3 });
    await phone.settle();
    const panned = () => phone.run(() => visualViewport.offsetTop);
    await phone.run(() => document.querySelector(".letters text:nth-child(150)").scrollIntoView());
    await phone.settle();
    const before = [await panned(), await phone.scrollTop()];

    // These are the page's pixels, so on the screen the finger goes 21.
    await phone.touch(through([60, 200], [60, 193]), true);
    assert.notDeepEqual([await panned(), await phone.scrollTop()], before);
    assert.deepEqual(await phone.work(), untouched);
    await phone.touch([[60, 200]], true);
    assert.ok((await phone.work()).erased > 0);
    await phone.send("Emulation.setPageScaleFactor", { pageScaleFactor: 1 });
  },

  async "a browser that tells only of a flick's end scrolls, and still paints sideways"(phone) {
    await phone.open(150, "Erase", "Line");
    await phone.run(() => delete PointerEvent.prototype.getCoalescedEvents);
    await phone.touch(upward, true);
    assert.deepEqual(await phone.work(), untouched);
    await phone.touch(through([100, 300], [200, 340]), true);
    assert.ok((await phone.work()).erased > 32);
  },

  async "a finger that moves 30 pixels up erases nothing"(phone) {
    for (const isBusy of [false, true]) {
      await phone.open(150, "Erase", "Line");
      const [x, y] = await phone.pointOf("eight");
      await phone.touch(through([x, y], [x, y - 30]), isBusy);
      assert.deepEqual(await phone.work(), untouched);
    }
  },
});
