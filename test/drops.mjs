#!/usr/bin/env node
// Drops links on the built page, as if from another window. Chromium opens a link that a page doesn't
// take, so each one leads to a server here, which must never be asked for it.
import assert from "node:assert/strict";
import { once } from "node:events";
import { createServer } from "node:http";
import { setTimeout as sleep } from "node:timers/promises";
import { withPage } from "./support/page.mjs";

const requests = [];
const trap = createServer((request, response) => response.end(`${requests.push(request.url)}`));
await once(trap.listen(0, "127.0.0.1").unref(), "listening");
const link = `http://127.0.0.1:${trap.address().port}/pay`;

const [copy, makeLink] = [1, 2];
const dragged = (types, dragOperationsMask = copy | makeLink) => ({
  items: Object.entries(types).map(([mimeType, data]) => ({ mimeType, data })),
  dragOperationsMask,
});
const draggedLink = dragged({ "text/plain": link, "text/uri-list": link });
const draggedFile = { ...dragged({}), files: [import.meta.filename] };

// These three run in the page.
function readPage() {
  return {
    field: document.querySelector("textarea").value,
    firstHost: document.querySelector(".first-host")?.textContent,
    plates: document.querySelectorAll(".peeled").length,
  };
}

function middleOf(selector) {
  const { x, y, width, height } = document.querySelector(selector).getBoundingClientRect();
  return { x: x + width / 2, y: y + height / 2 };
}

async function click(selector) {
  document.querySelector(selector).click();
  await scheduler.yield();
  scrollTo({ top: 0, behavior: "instant" });
}

await withPage(async (enter, _, { run, command }) => {
  const call = (code, argument) => run(`(${code})(${JSON.stringify(argument)})`);
  const countTabs = async () => (await command("Target.getTargets")).targetInfos.filter((it) => it.type === "page").length;
  const tabCount = await countTabs();

  async function peelOldLink() {
    await enter(["https://old.example/?q=%41"]);
    await call(click, "#piece-3");
    const page = await call(readPage);
    assert.equal(page.plates, 1);
    return page;
  }

  async function drop(data, point) {
    for (const type of ["dragEnter", "dragOver", "drop"]) await command("Input.dispatchDragEvent", { type, data, ...point });
    await sleep(200); // A new tab takes a moment to appear.
    assert.equal(await countTabs(), tabCount, "a tab was opened");
    return call(readPage);
  }

  await command("Emulation.setDeviceMetricsOverride", { width: 1600, height: 900, deviceScaleFactor: 1, mobile: false });
  const taken = { field: link, firstHost: "127.0.0.1", plates: 0 };
  const margin = { x: 5, y: 400 };
  for (const place of ["textarea", ".summary", margin]) {
    const before = await peelOldLink();
    const point = place === margin ? margin : await call(middleOf, place);
    assert.deepEqual(await drop(draggedFile, point), before);
    assert.deepEqual(await drop(draggedLink, point), taken);
  }

  await call(click, ".clear");
  assert.deepEqual(await drop(draggedLink, await call(middleOf, ".waiting")), taken);

  await sleep(500);
  assert.deepEqual(requests, []);
});
