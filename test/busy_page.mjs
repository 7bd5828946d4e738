#!/usr/bin/env node
// A tap that's made while the page is busy is no press of the screen that comes up afterward.
import assert from "node:assert/strict";
import { setTimeout as sleep } from "node:timers/promises";
import { withPhone } from "./chromium.mjs";

// Each of these runs in the page, and stalls it for three seconds at its next click.
const stalls = {
  "before the screen changes": () => {
    const stall = () => { for (const end = performance.now() + 3000; performance.now() < end; ); };
    addEventListener("click", stall, { capture: true, once: true });
  },
  "before the new screen is painted": () => {
    const stall = () => { for (const end = performance.now() + 3000; performance.now() < end; ); };
    new MutationObserver((_, observer) => {
      if (!document.querySelector(".order")) return;
      observer.disconnect();
      requestAnimationFrame(stall);
    }).observe(document.body, { childList: true, subtree: true });
  },
};

for (const [when, stall] of Object.entries(stalls)) {
  await withPhone(async (phone) => {
    await phone.open("");
    await phone.waitFor("Hand it to a friend");
    const place = await phone.placeOf("Hand it to a friend");
    await phone.run(stall);
    const first = phone.tap(place);
    await sleep(2500);
    await Promise.all([first, phone.tap(place)]);
    await phone.waitFor("Check this order");
    await sleep(2500);
    assert.match(await phone.text(), /drag the veins into order|any order will do/, `a stall ${when} cost a try`);

    await phone.tap(place);
    await phone.waitFor(/Not yet|Right/);
  });
}
