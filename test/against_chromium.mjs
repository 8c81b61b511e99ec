#!/usr/bin/env node
// Enters thousands of awkward links in the built page. The pieces on the screen have to join back
// exactly, even in a selection, and the host and port have to be those that Chromium's parser finds.
import assert from "node:assert/strict";
import { makeAppLink, makeLink, makeNumberedLink, pick } from "./support/links.mjs";
import { withPage } from "./support/page.mjs";

function isRight({ text, pieces, selected, firstHost, detail, parsed }) {
  if (pieces !== text || selected !== text) return false;
  if (parsed === null) return firstHost === "";

  const port = parsed.port || (parsed.protocol === "https:" ? "443" : "80");
  return firstHost === parsed.host && detail.match(/port (\d+)/)[1] === port;
}

// The page shows a sign for an invisible character, where Chromium encodes all that aren't ASCII.
const asEncoded = (shown) =>
  shown
    .replace(/‹U\+(\w+)›/g, (_, hex) => String.fromCodePoint(parseInt(hex, 16)))
    .replace(/[^ -~]+/g, encodeURIComponent);

// Under ftp: and wss: a host has to be named. Other apps' hosts may be any text, and needn't be.
function isRightForApp({ text, pieces, selected, firstHost, detail, parsed }) {
  if (pieces !== text || selected !== text || firstHost !== "") return false;

  const given = detail.match(/given the host (.*)\.$/)?.[1];
  return given ? asEncoded(given) === parsed?.host : !["ftp:", "wss:"].includes(parsed?.protocol);
}

// In a message, the host has to be the one that Chromium finds in the link alone. But if the link
// ends in its host section, and an at sign follows, the page has to ask for it by itself.
async function compareMessages(enter, count) {
  const links = Array.from({ length: count }, makeLink).filter((link) => /^https?:\/\/\S*[^\s.,;:!?)]$/.test(link));
  const frames = links.map(() => pick([["Is this safe? ", ", ann@c.example asks"], ["Hi,\n<", ">.\nThanks"], ["see “", "”"]]));
  const alone = await enter(links);
  const drawings = await enter(links.map((link, at) => frames[at].join(link)));
  for (const [at, drawing] of drawings.entries()) {
    if (frames[at][1].includes("@") && /^https?:[/\\]*[^/\\?#]*$/.test(links[at])) {
      assert.ok(isRight({ ...drawing, parsed: null }), drawing.text);
      assert.match(drawing.detail, /Paste the link by itself/, drawing.text);
      continue;
    }

    assert.ok(isRight({ ...drawing, parsed: alone[at].parsed }), drawing.text);
    assert.equal(drawing.detail, `${alone[at].detail} The link was picked out of other text.`);
  }
  assert.ok(alone.filter((drawing) => drawing.parsed).length > count / 10);
}

async function compare(enter, count, make, check) {
  const drawings = await enter(Array.from({ length: count }, make));
  const wrong = drawings.filter((drawing) => !check(drawing));
  for (const { text, selected, firstHost, detail, parsed } of wrong.slice(0, 40)) {
    console.error(JSON.stringify({ text, selected, firstHost, detail, chromium: parsed?.host }));
  }
  assert.equal(wrong.length, 0);
  assert.ok(drawings.filter((drawing) => drawing.parsed).length > count / 4);
}

await withPage(async ({ enter }) => {
  const [{ text, selected }] = await enter(["https://ann@a.example/b\u200b?c=%41&d=1#e"]);
  assert.equal(selected, text);

  await compare(enter, 4000, makeLink, isRight);
  await compare(enter, 1000, makeAppLink, isRightForApp);
  await compare(enter, 1000, makeNumberedLink, isRight);
  await compareMessages(enter, 1000);
});
