#!/usr/bin/env node
// A stone of eight hard blows along one line opens soon, and never stalls the page with no word.
import assert from "node:assert/strict";
import { withPhone } from "./chromium.mjs";

const ordinary =
  "AEEEDR5CYALEDZFR6TBPZQX7XUAXM4B7EDQAEGDFKNZQ3Q6TYISEGEZK7Q74B7EUH52MVIQFEYYLAAKDQAQ22QZTOD6UAEHXPM7UGA6HBWIG7LA4IO4QNN6C7UUQMQDJBBLD6QQKSYUYXD7FATBZ4WHMYIXU4J2AUMEQUP2MHILCRLAGXYJMF6PKKRBS3KQHIDD7WVJ7LKLHIOMLKJBATQ43IAAEF4EAAC7R4P6SH4ZCKRZZQDJPAGSDJUAABQU3MZTD5GT5JY7UAAAAFPOZ3KUCZGU5S";
const along_one_line =
  "AEEEDR5CYAAQAAAAAAAAAAAAAAAAAAB7QAAAALH4VPNQKAAAAAAAAAAAAAAAAAAAH6AAAABBJ3KWKCIAAAAAAAAAAAAAAAAAAA7YAAAAES7CLVINAAAAAAAAAAAAAAAAAAAD7AAAAAMQXBY6CEAAAAAAAAAAAAAAAAAAAP4AAAACZHUSHAKQAAAAAAAAAAAAAAAAAAB7QAAAACJQJDCBSAAAAAAAAAAAAAAAAAAAH6AAAAAERQATWHIAAAAAAAAAAAAAAAAAAA7YAAAADBSVG42CVGZ7Q";

await withPhone(async (phone) => {
  async function msToOpen(code) {
    await phone.open(code);
    await phone.waitFor("Crossing 1 of");
    return phone.run(() => performance.now());
  }

  // An ordinary stone stands for the machine's speed. It takes about a quarter of a second.
  const ratios = [];
  for (let k = 0; k < 3; k++) ratios.push((await msToOpen(along_one_line)) / (await msToOpen(ordinary)));
  assert(Math.min(...ratios) < 10, `it took ${ratios.map(Math.round)} times as long as an ordinary stone`);
});
