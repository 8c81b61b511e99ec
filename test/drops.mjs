#!/usr/bin/env node
// Drops links on the built page, as if from another window. Chromium opens a link that a page doesn't
// take, so each one leads to a server here, which must never be asked for it.
import assert from "node:assert/strict";
import { once } from "node:events";
import { createServer } from "node:http";
import { setTimeout as sleep } from "node:timers/promises";
import { pick } from "./support/links.mjs";
import { withPage } from "./support/page.mjs";

const requests = [];
const trap = createServer((request, response) => response.end(`${requests.push(request.url)}`));
await once(trap.listen(0, "127.0.0.1").unref(), "listening");
const link = `http://127.0.0.1:${trap.address().port}/pay`;

const [copy, makeLink, move] = [1, 2, 16];
const dragged = (types, dragOperationsMask = copy | makeLink) => ({
  items: Object.entries(types).map(([mimeType, data]) => ({ mimeType, data })),
  dragOperationsMask,
});
const draggedLink = dragged({ "text/plain": link, "text/uri-list": link });
const draggedFile = { ...dragged({}), files: [import.meta.filename] };

// Each thing that's dragged comes with the text whose paste it has to match.
const message = `Is this safe?\r\n${link} `;
const cargoes = [
  [draggedLink, link],
  [dragged({ "text/uri-list": link }, makeLink), link],
  [dragged({ "text/plain": link }, move), link],
  [dragged({ "text/plain": message }, copy | move), message],
  [dragged({ "text/plain": "bank.example", "text/html": `<a href="${link}">bank.example</a>` }), "bank.example"],
  [dragged({ "text/html": `<a href="${link}"></a>` }), ""],
  [dragged({ "text/plain": " \n" }), ""],
  [draggedFile, ""],
];

// These four run in the page.
function readPage() {
  return {
    field: document.querySelector("textarea").value,
    pieces: [...document.querySelectorAll(".piece")].map((it) => it.textContent).join(""),
    firstHost: document.querySelector(".first-host")?.textContent,
    plates: document.querySelectorAll(".peeled").length,
  };
}

function middleOf(selector) {
  const { x, y, width, height } = document.querySelector(selector).getBoundingClientRect();
  return { x: x + width / 2, y: y + height / 2 };
}

async function paste(text) {
  const clipboardData = new DataTransfer();
  clipboardData.setData("text/plain", text);
  document.body.dispatchEvent(new ClipboardEvent("paste", { clipboardData, bubbles: true, cancelable: true }));
  await scheduler.yield();
}

async function click(selector) {
  document.querySelector(selector).click();
  await scheduler.yield();
  scrollTo({ top: 0, behavior: "instant" });
}

await withPage(async ({ enter, run, command }) => {
  const call = (code, argument) => run(`(${code})(${JSON.stringify(argument)})`);
  const countTabs = async () => (await command("Target.getTargets")).targetInfos.filter((it) => it.type === "page").length;
  const tabCount = await countTabs();

  async function peelOldLink() {
    await enter(["https://old.example/?q=%41"]);
    await call(click, "#piece-3");
    const page = await call(readPage);
    assert.equal(page.plates, 1);
    return page;
  }

  async function drop(data, point) {
    for (const type of ["dragEnter", "dragOver", "drop"]) await command("Input.dispatchDragEvent", { type, data, ...point });
    assert.equal(await countTabs(), tabCount, "a tab was opened");
    return call(readPage);
  }

  const resize = (width, height) =>
    command("Emulation.setDeviceMetricsOverride", { width, height, deviceScaleFactor: 1, mobile: false });

  await resize(1600, 900);
  const taken = { field: link, pieces: link, firstHost: "127.0.0.1", plates: 0 };
  const margin = { x: 5, y: 400 };
  for (const place of ["textarea", ".summary", margin]) {
    const before = await peelOldLink();
    const point = place === margin ? margin : await call(middleOf, place);
    assert.deepEqual(await drop(draggedFile, point), before);
    assert.deepEqual(await drop(draggedLink, point), taken);
  }

  await call(click, ".clear");
  assert.deepEqual(await drop(draggedLink, await call(middleOf, ".waiting")), taken);

  // Whatever is dropped, and wherever, the page ends up as it does after a paste. The tall window has
  // room below the page, and the small one has a scroll bar.
  for (const [width, height] of [[1600, 2400], [360, 500]]) {
    await resize(width, height);
    const across = (size) => [0, 0.25, 0.5, 0.75, 1].map((part) => 1 + part * (size - 3));
    for (const point of across(width).flatMap((x) => across(height).map((y) => ({ x, y })))) {
      for (const [data, text] of [cargoes[0], pick(cargoes), pick(cargoes)]) {
        await peelOldLink();
        await call(paste, text);
        const pasted = await call(readPage);
        await peelOldLink();
        assert.deepEqual(await drop(data, point), pasted, JSON.stringify({ data, point }));
      }
    }
  }

  await sleep(500); // A tab or a request could still be on its way.
  assert.equal(await countTabs(), tabCount, "a tab was opened");
  assert.deepEqual(requests, []);
});
