#!/usr/bin/env node
// A stone of eight hard blows along one line opens soon, and never stalls the page with no word.
import assert from "node:assert/strict";
import { withPhone } from "./chromium.mjs";

const ordinary =
  "AEEEDR5CYALEDZFR6TBPZQX7XUAXM4B7EDQAEGDFKNZQ3Q6TYISEGEZK7Q74B7EUH52MVIQFEYYLAAKDQAQ22QZTOD6UAEHXPM7UGA6HBWIG7LA4IO4QNN6C7UUQMQDJBBLD6QQKSYUYXD7FATBZ4WHMYIXU4J2AUMEQUP2MHILCRLAGXYJMF6PKKRBS3KQHIDD7WVJ7LKLHIOMLKJBATQ43IAAEF4EAAC7R4P6SH4ZCKRZZQDJPAGSDJUAABQU3MZTD5GT5JY7UAAAAFPOZ3KUCZGU5S";
const along_one_line =
  "AEEEDR5CYAAQAAAAAAAAAAAAAAAAAAB7QAAAALH4VPNQKAAAAAAAAAAAAAAAAAAAH6AAAABBJ3KWKCIAAAAAAAAAAAAAAAAAAA7YAAAAES7CLVINAAAAAAAAAAAAAAAAAAAD7AAAAAMQXBY6CEAAAAAAAAAAAAAAAAAAAP4AAAACZHUSHAKQAAAAAAAAAAAAAAAAAAB7QAAAACJQJDCBSAAAAAAAAAAAAAAAAAAAH6AAAAAERQATWHIAAAAAAAAAAAAAAAAAAA7YAAAADBSVG42CVGZ7Q";

await withPhone(async (phone) => {
  async function msToOpen(code) {
    await phone.open(code);
    await phone.waitFor("Crossing 1 of");
    return phone.run(() => performance.now());
  }

  // An ordinary stone stands for the machine's speed. It takes about a quarter of a second.
  const ratios = [];
  for (let k = 0; k < 3; k++) ratios.push((await msToOpen(along_one_line)) / (await msToOpen(ordinary)));
  assert(Math.min(...ratios) < 10, `it took ${ratios.map(Math.round)} times as long as an ordinary stone`);
});

// This runs in the page. A new observer is called just before the frame is painted.
function recordFrames() {
  window.painted = [];
  requestAnimationFrame(function record() {
    new ResizeObserver((_, observer) => {
      observer.disconnect();
      painted.push(document.body?.innerText ?? "");
    }).observe(document.documentElement);
    requestAnimationFrame(record);
  });
}

await withPhone(async (phone) => {
  await phone.send("Page.addScriptToEvaluateOnNewDocument", { source: `(${recordFrames})()` });
  const tap = async (button) => phone.tap(await phone.placeOf(button));

  // Whatever was painted last is what the player sees throughout the search.
  async function expectNotice(way, outcome, begin) {
    await phone.run(() => window.painted?.splice(0));
    await begin();
    await phone.waitFor(outcome);
    const frames = await phone.run(() => painted);
    const before = frames.findLast((text) => !text.includes(outcome)) ?? "";
    assert(before.includes("Finding the crossings…"), `${way} stalled the page with no word`);
  }

  const study = "Crossing 1 of 27";
  await expectNotice("a link", study, () => phone.open(along_one_line));

  const kept = { code: along_one_line, progress: { making: [null, "stream"] } };
  await phone.run((kept) => localStorage.setItem("stone", JSON.stringify({ kept })), kept);
  await phone.open("");
  await phone.waitFor("That was the last mineral.");
  await expectNotice("copying a link", "27 crossings", () => tap("Copy a link"));

  // Saving the player's stone while a link waits mustn't take that link out of the address.
  await phone.run((code) => {
    location.hash = code;
    requestAnimationFrame(() => document.querySelector(".segmented button").click());
  }, ordinary);
  await phone.waitFor("Crossing 1 of 25");
  assert.equal(await phone.run(() => location.hash), `#${ordinary}`);

  await phone.open("");
  await phone.waitFor("That was the last mineral.");
  await expectNotice("handing over", study, () => tap("Hand it to a friend"));
  await expectNotice("a reload", study, () => phone.open(""));

  const paste = (code) => phone.run((code) => (location.hash = code), code);
  await expectNotice("a pasted link", "Crossing 1 of 25", () => paste(ordinary));
  await expectNotice("the browser's Back", study, () => phone.run(() => history.back()));
  await paste(ordinary);
  await phone.waitFor("Back to my stone");
  await expectNotice("going back to my stone", study, () => tap("Back to my stone"));
});
