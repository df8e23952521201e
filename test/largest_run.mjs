#!/usr/bin/env node
// Takes the largest run through the built server: 200 dogs, with the longest texts and the largest
// orders, on a sheet of 200 spaces.
import assert from "node:assert/strict";
import { spawn } from "node:child_process";
import { randomUUID } from "node:crypto";
import { once } from "node:events";
import { setTimeout as sleep } from "node:timers/promises";

const [email, password] = ["admin@example.com", "a-long-password"];
const origin = new URL(process.env.URL).origin;
let cookie = "";

async function waitUntilServing() {
  for (let tries = 0; tries < 300; tries++) {
    if (await fetch(`${origin}/healthz`).then(reply => reply.ok, () => false)) return;
    await sleep(100);
  }
  assert.fail("the server didn't start");
}

async function call(name, args) {
  const reply = await fetch(`${origin}/_calls/${name}`, {
    method: "POST",
    headers: { "content-type": "application/json", "idempotency-key": randomUUID(), origin, cookie },
    body: JSON.stringify(args),
  });
  cookie = reply.headers.getSetCookie().map(line => line.split(";")[0]).join("; ") || cookie;
  const body = await reply.text();
  if (!reply.ok) throw new Error(`${name}: ${reply.status} ${body}`);
  return JSON.parse(body);
}

async function fillAndClose() {
  const text = length => "🐕".repeat(length);
  await call("account/sign_in", { email, password });
  await call("account/rename", { name: { was: "Admin", now: text(100) } });
  const details = { title: text(60), capacity: 200, price: 10000, note: text(500) };
  const run_id = await call("runs/open", { details });
  const order = async () => {
    const dog_id = await call("dogs/add", { card: { name: text(24), breed: text(32), motto: text(60) } });
    await call("orders/place", { run_id, dog_id, terms: { quantity: 10000 } });
  };

  for (let dogs = 0; dogs < 201; dogs++) await order();
  assert.equal((await call("runs/one", { id: run_id })).waiting_count, 1);
  await call("runs/close", { seen: await call("runs/one", { id: run_id }) });

  const run = await call("runs/one", { id: run_id });
  assert.ok(run.closed_at);
  assert.deepEqual([run.lines.length, run.sheets, run.bill], [200, 10000, 100000000]);
  assert.ok(run.lines.every(line => line.spaces === 1 && line.extra === 0 && line.cost === 500000));
}

const env = { ...process.env, ADMIN_EMAIL: email, ADMIN_PASSWORD: password };
const server = spawn(process.env.PROGRAM, { env, stdio: "ignore", timeout: 120000 });
const stopped = once(server, "exit");
try {
  await waitUntilServing();
  await fillAndClose();
} finally {
  server.kill();
  await stopped;
}
