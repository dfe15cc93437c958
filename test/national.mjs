#!/usr/bin/env node
// Gives papers thousands of counties in the built page, and fails if any step takes too long.
// It counts the time that the page's thread is busy, so other work on the machine doesn't matter.
import { spawn } from "node:child_process";
import { once } from "node:events";
import { mkdtempSync, readFileSync } from "node:fs";
import { rm } from "node:fs/promises";
import { createServer } from "node:http";
import { tmpdir } from "node:os";
import { extname, join } from "node:path";

const { SITE = "site/tmp/site", CHROME_PATH = "chromium" } = process.env;

// These are twice three seconds and twice one, since the gate may run on a slower machine.
const A_FEW_SECONDS = 6, ABOUT_A_SECOND = 2;

const types = { ".html": "text/html", ".js": "text/javascript", ".css": "text/css" };
const server = createServer((request, reply) => {
  const path = request.url === "/" ? "/index.html" : new URL(request.url, address).pathname;
  try {
    const body = readFileSync(join(SITE, path));
    reply.writeHead(200, { "content-type": types[extname(path)] ?? "text/plain" }).end(body);
  } catch {
    reply.writeHead(404).end();
  }
}).listen(0, "127.0.0.1");
await once(server, "listening");
const address = `http://127.0.0.1:${server.address().port}`;

const profile = mkdtempSync(join(tmpdir(), "national-"));
const chromium = spawn(
  CHROME_PATH,
  ["--headless", "--no-sandbox", "--remote-debugging-pipe", "--window-size=1366,768", `--user-data-dir=${profile}`],
  { stdio: ["ignore", "ignore", "ignore", "pipe", "pipe"] },
);

const waiting = [];
let unread = "", sessionId;
chromium.stdio[4].setEncoding("utf8").on("data", text => {
  const messages = (unread + text).split("\0");
  unread = messages.pop();
  for (const { id, result, error } of messages.map(message => JSON.parse(message))) {
    if (id !== undefined) error ? waiting[id].reject(Error(error.message)) : waiting[id].resolve(result);
  }
});

function send(method, params) {
  return new Promise((resolve, reject) => {
    const id = waiting.push({ resolve, reject }) - 1;
    chromium.stdio[3].write(JSON.stringify({ id, method, params, sessionId }) + "\0");
  });
}

async function inPage(work, ...values) {
  const expression = `(${work})(...${JSON.stringify(values)})`;
  const { result, exceptionDetails } = await send("Runtime.evaluate", { expression, awaitPromise: true, returnByValue: true });
  if (exceptionDetails) throw Error(exceptionDetails.exception.description);
  return result.value;
}

async function busySeconds() {
  await inPage(() => new Promise(drawn => requestAnimationFrame(() => requestAnimationFrame(drawn))));
  return (await send("Performance.getMetrics")).metrics.find(it => it.name === "TaskDuration").value;
}

async function timed(step, limit, work) {
  const before = await busySeconds();
  await work();
  const seconds = await busySeconds() - before;
  console.log(`${seconds.toFixed(2)} s: ${step}`);
  if (seconds > limit) throw Error(`"${step}" took ${seconds.toFixed(1)} s, and may take ${limit}`);
}

const press = label => inPage(label => {
  [...document.querySelectorAll("button")].find(it => (it.ariaLabel ?? it.textContent).startsWith(label)).click();
}, label);

const click = (label, limit = A_FEW_SECONDS) => timed(label, limit, () => press(label));

async function type(selector, text) {
  await inPage(selector => document.querySelector(selector).focus(), selector);
  for (const letter of text) {
    await timed(`the letter ${letter}`, ABOUT_A_SECOND, () => send("Input.insertText", { text: letter }));
  }
}

const paste = (count, name) => timed(`paste ${count}`, A_FEW_SECONDS, () => inPage(list => {
  const clipboardData = new DataTransfer(), field = document.getElementById("counties");
  clipboardData.setData("text/plain", list);
  field.focus();
  field.dispatchEvent(new ClipboardEvent("paste", { clipboardData, bubbles: true, cancelable: true }));
}, Array.from({ length: count }, (_, n) => name(n)).join("\n")));

async function expectSaved(paper, served, counties) {
  const book = JSON.parse(await inPage(() => localStorage.getItem("book")));
  const found = [book.papers.find(([, it]) => it.name === paper)[1].counties.length, book.counties.length];
  if (`${found}` !== `${[served, counties]}`) throw Error(`${paper} serves ${found.join(" of ")} counties`);
}

async function load() {
  await send("Page.navigate", { url: address });
  while (!await inPage(() => document.querySelector(".cell") !== null));
}

async function openSample() {
  await send("Storage.clearDataForOrigin", { origin: address, storageTypes: "local_storage" });
  await load();
}

const name = ".panel > label input", place = n => `Place${n} County, TX`;

async function addANationalPaperAndAState() {
  await openSample();
  await click("Add a paper");
  await paste(3143, place);
  await type(name, "USA");
  await click("Save paper");
  await expectSaved("USA", 3143, 3170);
  await inPage(() => document.querySelector('[aria-label="Overdue, USA: Available"]').click());

  await click("Edit Elk Eagle");
  await paste(254, n => `Town${n} County, OK`);
  await click("Save paper");
  await expectSaved("Elk Eagle", 258, 3424);
}

// Each of these names has to be matched with a spelling that the book has.
async function addThemAgainInAnotherSpelling() {
  await click("Add a paper");
  await paste(3143, n => `PLACE-${n} tx`);
  await type(name, "Web");
  await click("Save paper");
  await expectSaved("Web", 3143, 3424);
}

// This paper has deals, whose clashes are previewed at every step.
async function addThemToASavedPaper() {
  await openSample();
  await click("Edit Capital Courier");
  await paste(3143, place);
  await type(name, "!");
  await type("#counties", "Pl,");
  await click("Remove: Place7 TX", ABOUT_A_SECOND);
  await click("Save paper");
  await expectSaved("Capital Courier!", 3150, 3170);

  // Now every one of them is in a clash, and the field has thousands to suggest.
  await click("Edit Harbor Herald");
  await type("#counties", "Pl,");
  await paste(3143, place);
  await type(name, "!");
  await click("Save with");
  await expectSaved("Harbor Herald!", 3148, 3171);
}

// The book has 3,000 counties, 80 papers, 60 features and 1,600 deals.
async function addThemToABusyBook() {
  await inPage(() => {
    const { terms } = JSON.parse(localStorage.getItem("book")).deals[0][1];
    let next_id = 1;
    const make = (length, item) => Array.from({ length }, (_, n) => [next_id++, item(n)]);
    const counties = make(3000, n => ({ name: `Area ${n}`, tile: { column: n % 60, row: Math.floor(n / 60) } }));
    const papers = make(80, n => ({ name: `Paper ${n}`, counties: counties.slice(37 * n, 37 * n + 39).map(([id]) => id) }));
    const features = make(60, n => ({ name: `Strip ${n}`, kind: "comic" }));
    const deals = make(1600, n => ({ feature: features[Math.floor(3 * n / 80)][0], paper: papers[3 * n % 80][0], terms }));
    localStorage.setItem("book", JSON.stringify({ counties, features, papers, deals, next_id }));
  });
  await load();
  await click("Edit Paper 0");
  await paste(254, n => `Town${n} County, OK`);
  await type(name, "!");
  await click("Save paper");
  await expectSaved("Paper 0!", 293, 3254);

  await click("Edit Paper 1");
  await paste(3143, place);
  await type(name, "!");
  await click("Save paper");
  await expectSaved("Paper 1!", 3182, 6397);
}

try {
  const { targetId } = await send("Target.createTarget", { url: "about:blank" });
  ({ sessionId } = await send("Target.attachToTarget", { targetId, flatten: true }));
  await send("Performance.enable", { timeDomain: "threadTicks" });
  await addANationalPaperAndAState();
  await addThemAgainInAnotherSpelling();
  await addThemToASavedPaper();
  await addThemToABusyBook();
} finally {
  server.close();
  chromium.kill();
  await once(chromium, "exit");

  // Chromium's helpers may still be writing there. Unlike rmSync, this lists it again at each try.
  await rm(profile, { recursive: true, force: true, maxRetries: 5 });
}
