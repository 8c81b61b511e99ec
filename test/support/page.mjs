// Opens the built site in Chromium, for the scripts in test/.
import { spawn } from "node:child_process";
import { once } from "node:events";
import { mkdtemp, readFile, rm } from "node:fs/promises";
import { createServer } from "node:http";
import { tmpdir } from "node:os";
import { extname, join } from "node:path";

const mediaTypes = { ".html": "text/html", ".js": "text/javascript", ".css": "text/css" };

// Returns the host that a plate says its address would contact, if it names one.
export const namedHost = (plate) => plate.followed.match(/it would contact (.*)\.$/)?.[1];

// Calls `use` with these tools:
// - `enter(texts, place)` enters texts in the page, and returns what it drew for each. Given a piece's
//   place too, it clicks that piece until nothing more comes off.
// - `parse(text)` asks Chromium's parser about a text.
// - `run(expression)` and `command(method, params)` are for a script that drives the tab by itself.
export async function withPage(use) {
  const server = await serve(process.env.SITE);
  const profile = await mkdtemp(join(tmpdir(), "anatomy-"));
  const chromium = launch(profile);
  const send = connect(chromium);
  try {
    const { run, command } = await openTab(send, `http://127.0.0.1:${server.address().port}/`);
    await use({
      enter: (texts, place) => run(`(${enterEach})(${JSON.stringify(texts)}, ${place})`),
      parse: (text) => run(`(${parse})(${JSON.stringify(text)})`),
      run,
      command,
    });
  } finally {
    send("Browser.close");
    await once(chromium, "exit");
    server.close();
    await rm(profile, { recursive: true, maxRetries: 10 });
  }
}

// This runs in the page. `parsed` is how Chromium itself reads the text, or null if it refuses to.
async function enterEach(texts, place) {
  const field = document.querySelector("textarea");
  const read = (selector) => [...document.querySelectorAll(selector)].map((it) => it.textContent).join("");
  const select = (selector) => {
    getSelection().selectAllChildren(document.querySelector(selector));
    return getSelection().toString();
  };
  const peel = async () => {
    const plates = [];
    for (;;) {
      const count = read(".count");
      document.getElementById(`piece-${place}`)?.click();
      await scheduler.yield();
      if (read(".count") === count) return plates;
      plates.push({
        count: read(".count"),
        kinds: read(".kinds"),
        exposed: read(".peeled .piece, .layers > :last-child dd"),
        coloredHost: read(".peeled .piece.part-host"),
        followed: read(".followed"),
        remarks: read(".remark"),
        firstHost: read(".first-host"),
      });
    }
  };

  const drawings = [];
  for (const text of texts) {
    const start = performance.now();
    field.value = text;
    field.dispatchEvent(new InputEvent("input", { bubbles: true }));
    await scheduler.yield();
    const url = URL.parse(text);
    drawings.push({
      text,
      pieces: read(".piece"),
      selected: place === undefined ? select(".diagram") : null,
      firstHost: read(".first-host"),
      detail: read(".detail"),
      parsed: url && { host: url.hostname, port: url.port, protocol: url.protocol },
      plates: place === undefined ? [] : await peel(),
      milliseconds: performance.now() - start,
    });
  }
  return drawings;
}

// This runs in the page too.
function parse(text) {
  const url = URL.parse(text);
  return url && { user: url.username, host: url.hostname, path: url.pathname };
}

async function serve(folder) {
  const server = createServer(async (request, response) => {
    const { pathname } = new URL(request.url, "http://localhost");
    const file = join(folder, pathname === "/" ? "index.html" : pathname);
    const body = await readFile(file).catch(() => null);
    response.writeHead(body ? 200 : 404, { "content-type": mediaTypes[extname(file)] ?? "text/plain" });
    response.end(body);
  });
  await once(server.listen(0, "127.0.0.1"), "listening");
  return server;
}

// Chromium's own sandbox won't start in a container, and only this site is ever loaded.
function launch(profile) {
  const flags = ["--headless", "--no-sandbox", "--remote-debugging-pipe", `--user-data-dir=${profile}`];
  const stdio = ["ignore", "ignore", "ignore", "pipe", "pipe"];
  return spawn(process.env.CHROME_PATH ?? "chromium", flags, { stdio });
}

// Returns a function that sends a DevTools command, and waits for its reply.
function connect(chromium) {
  const waiting = [];
  let unread = "";
  chromium.stdio[4].setEncoding("utf8").on("data", (chunk) => {
    const messages = (unread + chunk).split("\0");
    unread = messages.pop();
    for (const reply of messages.map((it) => JSON.parse(it))) waiting[reply.id]?.(reply.result);
  });
  return (method, params, sessionId) =>
    new Promise((resolve) => {
      const id = waiting.push(resolve) - 1;
      chromium.stdio[3].write(`${JSON.stringify({ id, method, params, sessionId })}\0`);
    });
}

// Returns functions that run JavaScript in the tab, and send it a DevTools command.
async function openTab(send, url) {
  const { targetId } = await send("Target.createTarget", { url });
  const { sessionId } = await send("Target.attachToTarget", { targetId, flatten: true });
  const run = async (expression) => {
    const reply = await send("Runtime.evaluate", { expression, awaitPromise: true, returnByValue: true }, sessionId);
    if (reply?.exceptionDetails) throw new Error(reply.exceptionDetails.exception.description);
    return reply?.result.value;
  };
  const command = (method, params) => send(method, params, sessionId);
  for (let tries = 0; tries < 600; tries++) {
    if (await run(`document.querySelector(".piece") !== null`)) return { run, command };
    await new Promise((resolve) => setTimeout(resolve, 100));
  }
  throw new Error("The page didn't load.");
}
