#!/usr/bin/env node
// Peels nested links in the built page. Each click has to decode one layer, and the host that's
// named has to be the one that Chromium's own parser finds, and never what it takes for a user name.
import assert from "node:assert/strict";
import { below, makeLink, pick } from "./support/links.mjs";
import { namedHost, withPage } from "./support/page.mjs";

const outer = "https://t.example";
const place = 2; // The scheme and the host come first.

// Returns the text with `count` layers off.
function decoded(text, count) {
  let bytes = Buffer.from(text).toString("latin1");
  for (let done = 0; done < count; done++) {
    bytes = bytes.replace(/%([0-9a-f]{2})/gi, (_, hex) => String.fromCharCode(parseInt(hex, 16)));
  }
  return Buffer.from(bytes, "latin1").toString();
}

const encoded = (text, count) => (count === 0 ? text : encoded(encodeURIComponent(text), count - 1));

// Text with no scheme is read as an address bar would read it.
const withScheme = (text) => (text.startsWith("https:") ? text : `https://${text}`);

function checkLayers(value, { text, plates }) {
  plates.forEach((plate, at) => {
    assert.equal(parseInt(plate.count), at + 1, text);
    assert.equal(plate.exposed, decoded(value, at + 1), text);
    assert.equal(plate.firstHost, "t.example", text);
  });
}

// A link that was encoded whole comes out in as many clicks, and its host is named.
async function checkWrappedLinks(enter, parse) {
  let validCount = 0;
  while (validCount < 200) {
    const link = makeLink();
    const layers = 1 + below(3);
    const value = encoded(link, layers);
    const [drawing] = await enter([outer + pick(["?u=", "?", "#", "/"]) + value], place);
    checkLayers(value, drawing);

    const parsed = await parse(link);
    assert.equal(namedHost(drawing.plates[layers - 1]), parsed?.host, drawing.text);
    if (parsed) validCount++;
  }
}

// Here bank.example is before an at sign, and something between them may end the host section.
async function checkDecoys(enter, parse) {
  const starts = ["https://", "https:", "//", "www."];
  const betweens = ["", ":1", "/", "%2F", "%5C", "%3F", "%23", "%252F", "%26x", "&", "&x", ":1&x", "%2F&x", "/&x"];
  const ends = ["@evil.example", "@evil.example/", "%40evil.example"];
  const links = starts.flatMap((start) =>
    betweens.flatMap((between) => ends.map((end) => `${start}bank.example${between}${end}`)),
  );

  for (const opening of ["?", "?u=", "#u="]) {
    for (const link of links) {
      const [drawing] = await enter([outer + opening + link], place);
      checkLayers(link.split("&")[0], drawing);

      // A site might follow the link as it's written, or with any of these layers off.
      const readings = [await parse(withScheme(link))];
      for (const [at, plate] of drawing.plates.entries()) {
        readings.push(await parse(withScheme(decoded(link, at + 1))));
        if (readings.some((reading) => reading?.user.includes("bank"))) {
          assert.doesNotMatch(plate.coloredHost + plate.followed, /bank/, drawing.text);
        }
      }

      // With no scheme and no path it may be an email address, which the page doesn't lay out.
      if (link.startsWith("www.") && !link.endsWith("/")) continue;

      // Where every reading has the same host, the page has to name it.
      assert.ok(drawing.plates.length > 0, drawing.text);
      const hosts = new Set(readings.filter(Boolean).map((reading) => reading.host));
      if (hosts.size === 1 && !link.includes("&")) {
        assert.ok(hosts.has(namedHost(drawing.plates.at(-1))), drawing.text);
      }
    }
  }
}

// A host in a path is named exactly if it's still in the path that Chromium would ask for.
async function checkDotSegments(enter, parse) {
  const segments = ["x", "", "...", "..%2F", "..;", "%252e%252e", ".", "%2e", "..", "%2E.", ".%2e", "%2e%2E", ".\n."];
  const counts = { kept: 0, removed: 0 };
  while (counts.kept < 150 || counts.removed < 150) {
    const link = encoded("https://bank.example/a", below(3));
    const rest = Array.from({ length: 1 + below(5) }, () => pick(["/", "/", "\\"]) + pick(segments));
    const text = `${pick([outer, outer, "ftp://t.example", "app://t.example"])}/${link}${rest.join("")}`;
    const [{ plates }] = await enter([text], place);

    const isKept = (await parse(text)).path.includes("bank.example");
    assert.equal(namedHost(plates.at(-1)), isKept ? "bank.example" : undefined, text);
    for (const plate of plates) assert.equal(plate.remarks.includes("the browser removes"), !isKept, text);
    counts[isKept ? "kept" : "removed"]++;
  }
}

await withPage(async ({ enter, parse }) => {
  await checkWrappedLinks(enter, parse);
  await checkDecoys(enter, parse);
  await checkDotSegments(enter, parse);
});
