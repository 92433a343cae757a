#!/usr/bin/env node
// Fills the built server with a large parish, and checks that its lists are whole and in order.
// Then it prints slips for everyone, and has one adult join.
// It prints how long each one takes.
import assert from "node:assert/strict";
import { newClient, password, server, waitForLog } from "./server.mjs";

const householdCount = 1500;

async function timed(client, name, args) {
  const start = performance.now();
  const result = await client(name, args);
  console.log(`${name}: ${Math.round(performance.now() - start)} ms`);
  return result;
}

async function addPriest(admin) {
  await admin("roll/add", { name: { given: "Tom", family: "Adeyemi" }, email: "tom@example.com" });
  const [, code] = await waitForLog(/reset#(\w+)"/);
  await newClient()("reset/set_password", { code, password });
  const [{ residents }] = await admin("roll/list");
  await admin("roll/set_clergy", { seen: residents[0].person, is_clergy: true });

  const priest = newClient();
  await priest("account/sign_in", { email: "tom@example.com", password });
  return priest;
}

// The surnames are added out of order.
async function addCouples(admin) {
  const surnames = Array.from({ length: householdCount }, (_, i) => `Lee${1000 + ((i * 7) % householdCount)}`);
  await inBatches(surnames, family => admin("roll/add", { name: { given: "Ann", family } }));
  const households = (await admin("roll/list")).slice(1);
  await inBatches(households, ({ id, heading }) =>
    admin("roll/add", { name: { given: "Bo", family: heading }, household: id }));
  return surnames;
}

async function inBatches(items, send) {
  for (let at = 0; at < items.length; at += 20) await Promise.all(items.slice(at, at + 20).map(send));
}

// Nobody but the priest has an email address, so everyone else gets a slip.
async function checkSlips(admin, priest, surnames) {
  const { choices, personal } = await priest("listing/mine");
  await priest("listing/choose", { change: { was: choices, now: { ...choices, name: "booklet", phone: "booklet" } } });
  await priest("listing/save", { change: { was: personal, now: { ...personal, phone: "555-0102" } } });
  const { sheets } = await timed(admin, "slips/print_all");
  assert.deepEqual(sheets.map(sheet => sheet.name), surnames.flatMap(family => [`Ann ${family}`, `Bo ${family}`]));
  assert.equal(new Set(sheets.map(sheet => sheet.code)).size, sheets.length);
  assert.deepEqual((await admin("slips/print_all")).sheets, []);
  for (const sheet of sheets) assert.deepEqual(sheet.contacts, [{ name: "Tom Adeyemi", phone: "555-0102" }]);

  const { code, sign_in_name } = sheets.at(-1);
  const { recovery_code } = await newClient()("slip_passwords/set_first", { code, password: "soon-forgotten" });
  await newClient()("slip_passwords/recover", { sign_in_name, code: recovery_code, password });
  const bo = newClient();
  await bo("account/sign_in", { email: sign_in_name, password });
  const [{ account }] = await timed(priest, "witnesses/waiting");
  assert.equal(await priest("witnesses/vouch", { account, number: await bo("witnesses/own_number") }), "joined");
  assert.equal((await bo("account/me")).name, sheets.at(-1).name);
  const roll = await timed(admin, "roll/list");
  assert.equal(roll.length, householdCount + 1);
  const reprinted = await timed(admin, "slips/print", { id: roll[1].residents[0].person.id });
  assert.deepEqual(reprinted.sheets[0].contacts, sheets[0].contacts);
}

try {
  await waitForLog(/listening on/);
  const admin = newClient();
  await admin("account/sign_in", { email: "admin@example.com", password });
  const priest = await addPriest(admin);
  const surnames = await addCouples(admin);

  const entries = await timed(priest, "directory/list");
  assert.deepEqual(entries.map(entry => entry.adults[0].name.family), ["Adeyemi", ...surnames.sort()]);
  assert.equal(entries.flatMap(entry => entry.adults).length, 2 * householdCount + 1);
  assert.equal((await timed(admin, "roll/list")).length, householdCount + 1);
  assert.deepEqual(await timed(admin, "directory/list"), []);
  await checkSlips(admin, priest, surnames);
} finally {
  server.kill();
}
