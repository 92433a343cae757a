#!/usr/bin/env node
// Prints slips from the built server in Chromium, and checks that each is one page in large type,
// on A4 and US Letter.
import assert from "node:assert/strict";
import { spawn, spawnSync } from "node:child_process";
import { writeFileSync } from "node:fs";
import { setTimeout as sleep } from "node:timers/promises";
import { newClient, password, server, url, waitForLog } from "./server.mjs";

const papers = { A4: [8.27, 11.69], Letter: [8.5, 11] };
const longestPhone = "+1 (217) 555 - 0100 - (00) 00";

// Returns a function that sends a DevTools command to a new tab.
async function openTab(browser) {
  const waiting = new Map();
  let unread = "", lastId = 0;
  browser.stdio[4].setEncoding("utf8").on("data", text => {
    const messages = (unread + text).split("\0");
    unread = messages.pop();
    for (const message of messages.map(JSON.parse)) waiting.get(message.id)?.(message);
  });

  async function send(method, params, sessionId) {
    const id = ++lastId;
    browser.stdio[3].write(`${JSON.stringify({ id, method, params, sessionId })}\0`);
    const { result, error } = await new Promise(resolve => waiting.set(id, resolve));
    return result ?? assert.fail(`${method}: ${error.message}`);
  }

  const { targetId } = await send("Target.createTarget", { url: "about:blank" });
  const { sessionId } = await send("Target.attachToTarget", { targetId, flatten: true });
  return (method, params) => send(method, params, sessionId);
}

// Runs a function in the page until it returns something true, and returns that.
async function inPage(tab, run, ...args) {
  const expression = `(${run})(...${JSON.stringify(args)})`;
  for (let tries = 0; tries < 300; tries++) {
    const { result } = await tab("Runtime.evaluate", { expression, returnByValue: true, awaitPromise: true });
    if (result.value) return result.value;
    await sleep(100);
  }

  assert.fail(`the page never answered ${expression}`);
}

function click(tab, label) {
  return inPage(tab, label => {
    const button = [...document.querySelectorAll("button")].find(it => it.textContent.trim() === label);
    button?.click();
    return !!button;
  }, label);
}

async function signIn(tab) {
  await tab("Page.navigate", { url });
  await inPage(tab, async body => {
    const headers = { "content-type": "application/json" };
    return (await fetch("/_calls/account/sign_in", { method: "POST", headers, body })).ok;
  }, JSON.stringify({ email: "admin@example.com", password }));
}

// Adds one of the clergy, who allows everything into the booklet, and returns their client.
async function addWitness(admin, number) {
  const email = `witness${number}@example.com`;
  const id = await admin("roll/add", { name: { given: "New", family: "Witness" }, email });
  const [, code] = await waitForLog(new RegExp(`witness${number}@.*?reset#(\\w+)"`, "s"));
  await newClient()("reset/set_password", { code, password });
  const { person } = (await admin("roll/list")).flatMap(it => it.residents).find(it => it.person.id === id);
  await admin("roll/set_clergy", { seen: person, is_clergy: true });

  const witness = newClient();
  await witness("account/sign_in", { email, password });
  const all = { name: "booklet", address: "booklet", phone: "booklet", children: "booklet" };
  await witness("listing/choose", { change: { was: (await witness("listing/mine")).choices, now: all } });
  return witness;
}

// Gives the parish, two new adults and every witness a name of this many wide letters, and prints.
async function checkBatch(tab, admin, witnesses, length) {
  const part = "W".repeat(length / 2), name = { given: part, family: part };
  const { cover } = await admin("booklet/preview");
  const parish = "W".repeat(Math.min(length, 80));
  await admin("booklet/set_cover", { change: { was: cover, now: { ...cover, parish } } });
  for (const witness of witnesses) {
    const { personal } = await witness("listing/mine");
    await witness("listing/save", { change: { was: personal, now: { name, phone: longestPhone } } });
  }

  for (const _ of [1, 2]) await admin("roll/add", { name });
  await tab("Page.navigate", { url: `${url}/roll` });
  await click(tab, "Print slips");
  await click(tab, "Make the slips");
  const lines = await inPage(tab, () => {
    const found = [...document.querySelectorAll(".contacts li")];
    return found.length > 0 && found.map(it => it.textContent);
  });
  assert.deepEqual(lines, Array(6).fill(`${part} ${part} ${longestPhone}`));

  for (const [paper, [paperWidth, paperHeight]] of Object.entries(papers)) {
    const { data } = await tab("Page.printToPDF", { paperWidth, paperHeight });
    const pages = Buffer.from(data, "base64").toString("latin1").match(/\/Type \/Page\b/g).length;
    assert.equal(pages, 2, `two slips with names of ${length} letters, on ${paper}`);
  }

  await tab("Emulation.setEmulatedMedia", { media: "print" });
  const sizes = await inPage(tab, () => {
    const texts = document.querySelectorAll(".slip :is(p, h2, h3, dd, li, span, strong):not(.long, .longest)");
    return [...texts].map(it => parseFloat(getComputedStyle(it).fontSize) * 0.75);
  });
  assert.equal(Math.round(Math.min(...sizes)), 16, "all but very long names are in large type");
  await tab("Emulation.setEmulatedMedia", { media: "" });

  // Until Print is pressed, the page asks before it's left.
  await inPage(tab, () => (window.print = () => {}, true));
  await click(tab, "Print");
}

if (spawnSync("chromium", ["--version"]).status !== 0) {
  writeFileSync(process.env.SKIP_FILE, "Chromium isn't installed");
  server.kill();
  process.exit(0);
}

const flags = ["--headless", "--no-sandbox", "--remote-debugging-pipe", "--user-data-dir=profile"];
const browser = spawn("chromium", flags, { stdio: ["ignore", "ignore", "ignore", "pipe", "pipe"], timeout: 120_000 });
try {
  await waitForLog(/listening on/);
  const admin = newClient();
  await admin("account/sign_in", { email: "admin@example.com", password });
  const witnesses = [];
  for (const number of [1, 2, 3]) witnesses.push(await addWitness(admin, number));
  const tab = await openTab(browser);
  await signIn(tab);

  // After the first, each is about the longest that a name or a sign-in name can be at its size.
  for (const length of [12, 34, 38, 64, 68, 120]) await checkBatch(tab, admin, witnesses, length);
} finally {
  browser.kill();
  server.kill();
}
