#!/usr/bin/env node
// Enters thousands of awkward links in the built page. The pieces on the screen have to join back
// exactly, and the host and port have to be those that Chromium's own parser finds.
import assert from "node:assert/strict";
import { withPage } from "./support/page.mjs";

const linkCount = 4000;
const starts = ["https://", "https://", "http://", "HTTP:", "https:/", "https:\\\\", " ht\ntps:/\t//"];
const scraps = [
  ..."bank.example a.example a B - _ . . @ @ @ : / \\ ? # & = [ ] % ; ..".split(" "),
  ...":80 :0443 :65536 1 09 017 0x7f 256 3232235777 [::1] [::FFFF:1.2.3.4] [1:0:0:2:0:0:0:3]".split(" "),
  ..."%40 %2F %2e %41 %25 %C3%BC %FF xn--mnchen-3ya ü ß İ Σ ς а 例 💩 ⓐ Ａ 。 ＠ ／ ℀ ⒈".split(" "),
  ...["\n", "\t", "\u0001", "\u007f", "\u00ad", "\u0301", "\u200b", "\u202e"],
];

// The same links are tried on every run.
let seed = 1;
const below = (limit) => (seed = (seed * 48271) % 2147483647) % limit;
const pick = (choices) => choices[below(choices.length)];
const makeLink = () => pick(starts) + Array.from({ length: 1 + below(6) }, () => pick(scraps)).join("");

function isRight({ text, pieces, firstHost, detail, parsed }) {
  if (pieces !== text) return false;
  if (parsed === null) return firstHost === "";

  const port = parsed.port || (parsed.protocol === "https:" ? "443" : "80");
  return firstHost === parsed.host && detail.match(/port (\d+)/)[1] === port;
}

await withPage(async (enter) => {
  const drawings = await enter(Array.from({ length: linkCount }, makeLink));
  const wrong = drawings.filter((drawing) => !isRight(drawing));
  for (const { text, firstHost, parsed } of wrong.slice(0, 40)) {
    console.error(JSON.stringify({ text, firstHost, chromium: parsed?.host }));
  }
  assert.equal(wrong.length, 0);
  assert.ok(drawings.filter((drawing) => drawing.parsed).length > linkCount / 4);
});
