#!/usr/bin/env node
// Enters thousands of awkward links in the built page. The pieces on the screen have to join back
// exactly, and the host and port have to be those that Chromium's own parser finds.
import assert from "node:assert/strict";
import { makeLink } from "./support/links.mjs";
import { withPage } from "./support/page.mjs";

const linkCount = 4000;

function isRight({ text, pieces, firstHost, detail, parsed }) {
  if (pieces !== text) return false;
  if (parsed === null) return firstHost === "";

  const port = parsed.port || (parsed.protocol === "https:" ? "443" : "80");
  return firstHost === parsed.host && detail.match(/port (\d+)/)[1] === port;
}

await withPage(async (enter) => {
  const drawings = await enter(Array.from({ length: linkCount }, makeLink));
  const wrong = drawings.filter((drawing) => !isRight(drawing));
  for (const { text, firstHost, parsed } of wrong.slice(0, 40)) {
    console.error(JSON.stringify({ text, firstHost, chromium: parsed?.host }));
  }
  assert.equal(wrong.length, 0);
  assert.ok(drawings.filter((drawing) => drawing.parsed).length > linkCount / 4);
});
