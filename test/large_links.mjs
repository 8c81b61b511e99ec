#!/usr/bin/env node
// Enters links that are far longer than real ones, which the built page still has to draw in full.
import assert from "node:assert/strict";
import { withPage } from "./support/page.mjs";

const many = (count, make) => Array.from({ length: count }, (_, at) => make(at)).join("");
const links = {
  parameters: `https://a.example/?${many(1000, (at) => `k${at % 400}=%41&`)}`,
  atSigns: `https://a.example/?${many(500, (at) => `k${at}=//b.example&x%40&`)}`,
  escapes: `https://a.example/?q=${"a%41".repeat(10_000)}`,
  megabyte: `https://a.example/#${"QUJD".repeat(250_000)}`,
  user: `https://${many(10_000, (at) => String.fromCodePoint(0x4e00 + at))}.example@a.example/`,
};

await withPage(async (enter) => {
  for (const [name, link] of Object.entries(links)) {
    const [{ pieces, firstHost, milliseconds }] = await enter([link]);
    assert.ok(pieces === link, `${name}: the pieces don't join back`);
    assert.equal(firstHost, "a.example");
    console.log(`${name}: ${Math.round(milliseconds)} ms`);
  }
});
