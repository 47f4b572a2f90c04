// Runs the built server on an empty folder, for the scripts beside this file.
import assert from "node:assert/strict";
import { spawn } from "node:child_process";
import { randomUUID } from "node:crypto";
import { once } from "node:events";
import { mkdtempSync, rmSync } from "node:fs";
import { createServer } from "node:net";
import { tmpdir } from "node:os";
import { join } from "node:path";
import { setTimeout as sleep } from "node:timers/promises";

export const admin = { email: "admin@example.com", password: "a-long-test-password" };
const port = await freePort();
const origin = `http://127.0.0.1:${port}`;

// `work` is given a function that returns what the server has printed, which includes its mail.
export async function withServer(work) {
  const folder = mkdtempSync(join(tmpdir(), "sewer-"));
  const settings = { PORT: port, DATA: folder, SMTP: "log", ADMIN_EMAIL: admin.email, ADMIN_PASSWORD: admin.password };
  const server = spawn(process.argv[2], { env: settings, timeout: 120_000 });
  const exited = once(server, "exit");
  let printed = "";
  for (const stream of [server.stdout, server.stderr]) stream.on("data", (text) => (printed += text));
  try {
    await until("the server to start", () => fetch(`${origin}/healthz`).then((reply) => reply.ok, () => false));
    await work(() => printed);
  } finally {
    server.kill();
    await exited;
    rmSync(folder, { recursive: true });
  }
}

// Returns a function that calls an export, and keeps its own session.
export function newClient() {
  let cookie = "";
  return async (name, input) => {
    const headers = { "content-type": "application/json", "idempotency-key": randomUUID(), origin, cookie };
    const reply = await fetch(`${origin}/_calls/${name}`, { method: "POST", headers, body: JSON.stringify(input) });
    const text = await reply.text();
    assert.ok(reply.ok, `${name} got ${reply.status}: ${text}`);
    cookie ||= reply.headers.getSetCookie().map((line) => line.split(";")[0]).join("; ");
    return text && JSON.parse(text);
  };
}

export async function timed(what, work) {
  console.time(what);
  const result = await work();
  console.timeEnd(what);
  return result;
}

export async function until(what, find) {
  for (let tries = 0; tries < 200; tries++) {
    const found = await find();
    if (found) return found;
    await sleep(100);
  }
  assert.fail(`gave up waiting for ${what}`);
}

async function freePort() {
  const probe = createServer().listen(0, "127.0.0.1");
  await once(probe, "listening");
  const { port } = probe.address();
  await once(probe.close(), "close");
  return port;
}
