// Starts the built server, for the script that imports this.
import assert from "node:assert/strict";
import { spawn } from "node:child_process";
import { setTimeout as sleep } from "node:timers/promises";

export const password = "a-long-password";
export const url = process.env.URL;

export const server = spawn(process.env.PROGRAM, {
  timeout: 120_000,
  env: {
    ...process.env,
    ADMIN_EMAIL: "admin@example.com",
    ADMIN_PASSWORD: password,
    SMTP: "log",
    MAIL_FROM: "app@example.com",
    SITE_URL: url,
  },
});

let log = "";
for (const stream of [server.stdout, server.stderr]) stream.on("data", text => (log += text));

export async function waitForLog(pattern) {
  for (let tries = 0; tries < 300 && !pattern.test(log); tries++) await sleep(100);
  return log.match(pattern) ?? assert.fail(`the server never logged ${pattern}:\n${log.slice(-2000)}`);
}

// Returns a function that calls exports, and keeps its own session.
export function newClient() {
  let cookie = "";
  return async (name, args = {}) => {
    const headers = { "content-type": "application/json", origin: url, cookie };
    const reply = await fetch(`${url}/_calls/${name}`, { method: "POST", headers, body: JSON.stringify(args) });
    cookie ||= reply.headers.getSetCookie().map(line => line.split(";")[0]).join("; ");
    const body = await reply.text();
    assert.equal(reply.status, 200, `${name}: ${body}`);
    return JSON.parse(body);
  };
}
