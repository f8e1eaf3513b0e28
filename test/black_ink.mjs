#!/usr/bin/env node
// Prints a book from the built site, and reads the colors in its PDF, which no page test can see.
import { spawn } from "node:child_process";
import { mkdtempSync, readFileSync, rmSync } from "node:fs";
import { createServer } from "node:http";
import { tmpdir } from "node:os";
import { extname, join } from "node:path";
import { inflateSync } from "node:zlib";

const lines = (count) => Array.from({ length: count }, (_, at) => `line ${at + 1}`).join("\n");
const wrapping = "the long evening light goes over the water, and is gone before we can name it";

// It has a title page, contents, a part, prose, line numbers, a wrapped line and a split stanza.
const book = {
  title: "Trials",
  author: "Ann",
  notice: "© Ann",
  dedication: "for M ☕",
  poems: [
    { id: 1, form: "part", title: "Tides", text: "an *epigraph*" },
    { id: 2, title: "A", text: `~ for Ann\n# I\n${wrapping}\n> a step\n${lines(40)}` },
    { id: 3, form: "prose", title: "Notes", text: wrapping },
  ],
};

const types = { ".html": "text/html", ".js": "text/javascript", ".css": "text/css" };
const server = createServer((request, response) => {
  const path = request.url === "/" ? "/index.html" : request.url;
  try {
    const body = readFileSync(join(process.env.SITE, path));
    response.writeHead(200, { "content-type": types[extname(path)] ?? "image/svg+xml" }).end(body);
  } catch {
    response.writeHead(404).end();
  }
}).listen(0, "127.0.0.1");

// Chromium has no sandbox of its own for root, and loads only this site.
const profile = mkdtempSync(join(tmpdir(), "black-ink-"));
const flags = ["--headless", "--remote-debugging-pipe", `--user-data-dir=${profile}`];
if (process.getuid() === 0) flags.push("--no-sandbox");
const chromium = spawn(process.env.CHROME_PATH || "chromium", flags, {
  stdio: ["ignore", "ignore", "ignore", "pipe", "pipe"],
  timeout: 120_000,
});

const waiting = new Map();
let unread = "";
let calls = 0;
chromium.stdio[4].setEncoding("utf8").on("data", (text) => {
  const messages = (unread + text).split("\0");
  unread = messages.pop();
  for (const message of messages.map(JSON.parse)) waiting.get(message.id)?.(message);
});

chromium.on("close", () => {
  server.close();
  rmSync(profile, { recursive: true, force: true, maxRetries: 10 });
});

async function send(method, params = {}, sessionId) {
  const id = ++calls;
  chromium.stdio[3].write(`${JSON.stringify({ id, method, params, sessionId })}\0`);
  const reply = await new Promise((resolve) => waiting.set(id, resolve));
  if (reply.error) throw new Error(`${method}: ${reply.error.message}`);
  return reply.result;
}

// This runs in the page, and opens the book as an editor would.
async function opened(saved) {
  async function found(selector, text = "") {
    for (;;) {
      const all = [...document.querySelectorAll(selector)];
      const match = all.find((element) => element.textContent.trim().startsWith(text));
      if (match) return match;
      await new Promise((resolve) => setTimeout(resolve, 50));
    }
  }

  (await found("button", "File")).click();
  const chooser = await found("input[accept='.json']");
  const chosen = new DataTransfer();
  chosen.items.add(new File([saved], "book.json"));
  chooser.files = chosen.files;
  for (const name of ["input", "change"]) chooser.dispatchEvent(new Event(name, { bubbles: true }));
  (await found("dialog button", "Replace")).click();
  await found(".entry .name", "Tides");
}

async function printed(scheme) {
  const { targetId } = await send("Target.createTarget", { url: "about:blank" });
  const { sessionId } = await send("Target.attachToTarget", { targetId, flatten: true });
  const tab = (method, params) => send(method, params, sessionId);
  await tab("Emulation.setEmulatedMedia", {
    features: [{ name: "prefers-color-scheme", value: scheme }],
  });

  await tab("Page.navigate", { url: `http://127.0.0.1:${server.address().port}/` });
  const expression = `(${opened})(${JSON.stringify(JSON.stringify(book))})`;
  const { exceptionDetails } = await tab("Runtime.evaluate", { expression, awaitPromise: true });
  if (exceptionDetails) throw new Error(exceptionDetails.exception.description);
  const pdf = await tab("Page.printToPDF", { preferCSSPageSize: true, printBackground: true });
  await send("Target.closeTarget", { targetId });
  return Buffer.from(pdf.data, "base64").toString("latin1");
}

// The commands that draw each sheet, and each shape or character that a sheet calls for.
function drawingsIn(pdf) {
  const streams = [...pdf.matchAll(/ obj\n(<<(?:(?!endobj).)*?>>) stream\n(.*?)\nendstream/gs)];
  return streams
    .filter(([, header]) => !/\/Length1|\/Image/.test(header))
    .map(([, header, body]) => {
      return header.includes("/FlateDecode") ? `${inflateSync(Buffer.from(body, "latin1"))}` : body;
    });
}

// Each way that the PDF has of putting anything but solid black on paper.
function faultsIn(pdf) {
  const colors = new Set(drawingsIn(pdf).join("\n").match(/(?:[\d.]+ )+(?:rg|g|k|scn?)\b/gi));
  const faults = [...colors].filter((color) => !/^0 0 0 rg$/i.test(color));
  faults.push(...new Set(pdf.match(/\/ca 0?\.\d+|\/Subtype \/Image|\/Shading\b/gi)));

  const sheets = pdf.match(/\/Type \/Page\b/g).length;
  if (sheets !== 10) faults.push(`${sheets} sheets`);
  if (colors.size === 0) faults.push("no color at all");
  return faults;
}

try {
  for (const scheme of ["light", "dark"]) {
    const faults = faultsIn(await printed(scheme));
    if (faults.length > 0) {
      console.error(`In ${scheme} mode, the PDF has: ${faults.join(", ")}`);
      process.exitCode = 1;
    }
  }
} finally {
  chromium.kill();
}
