#!/usr/bin/env node
// Enters links that are far longer than real ones, which the built page still has to draw in full.
import assert from "node:assert/strict";
import { withPage } from "./support/page.mjs";

const many = (count, make) => Array.from({ length: count }, (_, at) => make(at)).join("");
const links = {
  parameters: `https://a.example/?${many(1000, (at) => `k${at % 400}=%41&`)}`,
  atSigns: `https://a.example/?${many(500, (at) => `k${at}=//b.example&x%40&`)}`,
  escapes: `https://a.example/?q=${"a%41".repeat(10_000)}`,
  megabyte: `https://a.example/#${"QUJD".repeat(250_000)}`,
  user: `https://${many(10_000, (at) => String.fromCodePoint(0x4e00 + at))}.example@a.example/`,
  message: `${"Is this safe, or not? ".repeat(25_000)}https://a.example ${"Thanks (http). ".repeat(30_000)}`,
  readsAsAddress: `ann@b.example/${"é".repeat(250_000)} [https://a.example] ${"Thanks. ".repeat(60_000)}`,
  pickedOut: `see https://a.example/${"=https://b".repeat(200)}#${"QUJD".repeat(200_000)}${".".repeat(200_000)}`,
};

// Each of these is about a megabyte, and comes with the place of the piece that opens it.
const base64 = (text) => Buffer.from(text).toString("base64url");
const encodedLinks = {
  base64: [`https://a.example?u=${base64(`https://b.example/${"a".repeat(750_000)}`)}`, 2],
  version2: [`https://urldefense.com/v2/url?u=https-3A__b.example_${"a-2D".repeat(250_000)}`, 4],
  version3: [
    `https://urldefense.com/v3/__https://b.example/${"abcdefgh*".repeat(100_000)}__;${base64("+".repeat(100_000))}!!`,
    3,
  ],
};

await withPage(async ({ enter }) => {
  for (const [name, link] of Object.entries(links)) {
    const [{ pieces, firstHost, milliseconds }] = await enter([link]);
    assert.ok(pieces === link, `${name}: the pieces don't join back`);
    assert.equal(firstHost, "a.example");
    console.log(`${name}: ${Math.round(milliseconds)} ms`);
  }

  for (const [name, [link, place]] of Object.entries(encodedLinks)) {
    const [{ pieces, plates, milliseconds }] = await enter([link], place);
    assert.ok(pieces === link, `${name}: the pieces don't join back`);
    assert.deepEqual(plates.map((plate) => plate.coloredHost), ["b.example"]);
    console.log(`${name}: ${Math.round(milliseconds)} ms`);
  }
});
