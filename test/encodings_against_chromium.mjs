#!/usr/bin/env node
// Wraps awkward links in Base64 or as Proofpoint does, and opens them in the built page. One click has
// to give back exactly the link, and the host that's named has to be the one that Chromium finds.
import assert from "node:assert/strict";
import { below, makeLink, pick } from "./support/links.mjs";
import { namedHost, withPage } from "./support/page.mjs";

const bytesOf = (text) => Buffer.from(text).toString("latin1");
const runMarks = "ABCDEFGHIJKLMNOPQRSTUVWXYZabcdefghijklmnopqrstuvwxyz0123456789-_";

function inBase64(link) {
  const opening = pick(["?u=", "?", "#", "#u=", "/"]);
  const alphabet = opening === "/" ? "base64url" : pick(["base64", "base64url"]);
  return `https://t.example${opening}${pick(["", "a1"])}${Buffer.from(link).toString(alphabet)}`;
}

function inVersion2(link) {
  const escape = (c) => (c === "/" ? "_" : `-${Buffer.from(c, "latin1").toString("hex")}`);
  return `https://urldefense.proofpoint.com/v2/url?u=${bytesOf(link).replace(/[^a-z0-9.]/gi, escape)}&d=Dw`;
}

function inVersion3(link) {
  let starred = "";
  const wrapped = bytesOf(link).replace(/[^a-z0-9.:/?=&]{1,65}/gi, (run) => {
    starred += run;
    return run.length === 1 ? "*" : `**${runMarks[run.length - 2]}`;
  });
  return `https://urldefense.com/v3/__${wrapped}__;${Buffer.from(starred, "latin1").toString("base64url")}!!Ab$`;
}

async function checkKind(enter, parse, kind, wrap, place) {
  for (let validCount = 0; validCount < 60; ) {
    const link = makeLink();
    const text = wrap(link);
    const [{ pieces, plates }] = await enter([text], place);
    assert.equal(pieces, text);
    if (kind === "Base64" && !/^https?:(\/|%2F){2}/i.test(link)) {
      assert.equal(plates.length, 0, text);
      continue;
    }

    const parsed = await parse(link);
    assert.equal(plates[0].exposed, link, text);
    assert.equal(plates[0].kinds, kind, text);
    assert.equal(namedHost(plates[0]), parsed?.host, text);
    assert.equal(plates[0].firstHost, (await parse(text)).host, text);
    if (parsed) validCount++;
  }
}

// A wrapped host is named exactly if its text is still in the path that Chromium would ask for.
async function checkDotSegments(enter, parse) {
  const token = Buffer.from("https://bank.example/a").toString("base64url");
  for (let count = 0; count < 80; count++) {
    const segment = () => pick(["/", "\\"]) + pick(["x", "", ".", "..", "%2E.", "..;", ".\n."]);
    const rest = Array.from({ length: 1 + below(4) }, segment).join("");
    const [text, place, hostText] = pick([
      [`https://t.example/${token}${rest}`, 2, token],
      [`https://urldefense.us/v3/__https://bank.example${rest}__;!!`, 3, "bank.example"],
      [`https://urldefense.us/v3/__**Gbank.example__;aHR0cHM6Ly8!!${rest}`, 3, "bank.example"],
    ]);
    const [{ plates }] = await enter([text], place);

    const isKept = (await parse(text)).path.includes(hostText);
    assert.equal(namedHost(plates[0]), isKept ? "bank.example" : undefined, text);
    assert.equal(plates.at(-1).remarks.includes("the browser removes"), !isKept, text);
  }
}

await withPage(async ({ enter, parse }) => {
  await checkKind(enter, parse, "Base64", inBase64, 2);
  await checkKind(enter, parse, "Proofpoint v2", inVersion2, 4);
  await checkKind(enter, parse, "Proofpoint v3", inVersion3, 3);
  await checkDotSegments(enter, parse);
});
