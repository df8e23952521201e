#!/usr/bin/env node
// Takes the largest runs through the built server: lines of 300 orders, with the longest texts and
// the largest orders, on a sheet of 200 spaces. Set TIMES to see how long the slowest calls took.
import assert from "node:assert/strict";
import { spawn } from "node:child_process";
import { randomUUID } from "node:crypto";
import { once } from "node:events";
import { setTimeout as sleep } from "node:timers/promises";

const [email, password] = ["admin@example.com", "a-long-password"];
const origin = new URL(process.env.URL).origin;
const text = length => "🐕".repeat(length);
const slowest = {};
let printed = "";

async function waitFor(what, find) {
  for (let tries = 0; tries < 300; tries++) {
    const found = await find();
    if (found) return found;
    await sleep(100);
  }
  assert.fail(`${what} didn't come`);
}

// Returns a function that calls the server, with a cookie of its own.
function newClient() {
  let cookie = "";
  return async (name, args) => {
    const start = performance.now();
    const reply = await fetch(`${origin}/_calls/${name}`, {
      method: "POST",
      headers: { "content-type": "application/json", "idempotency-key": randomUUID(), origin, cookie },
      body: JSON.stringify(args),
    });
    cookie = reply.headers.getSetCookie().map(line => line.split(";")[0]).join("; ") || cookie;
    const body = await reply.text();
    slowest[name] = Math.max(slowest[name] ?? 0, Math.ceil(performance.now() - start));
    if (!reply.ok) throw new Error(`${name}: ${reply.status} ${body}`);
    return JSON.parse(body);
  };
}

const [admin, handler] = [newClient(), newClient()];
const dogs = [];

// Nobody can have 300 dogs, so two people share 301.
async function addDogs() {
  await admin("account/sign_in", { email, password });
  await admin("account/rename", { name: { was: "Admin", now: text(100) } });
  const joining = { name: text(100), email: "ann@example.com", password };
  await handler("account/join", joining);
  const code = await waitFor("the code to join", () => printed.match(/mail: +(\w+-\w+-\w+)/)?.[1]);
  await handler("account/join", { ...joining, code });

  for (let n = 0; n <= 300; n++) {
    const owner = n < 150 ? admin : handler;
    const card = { name: text(24), breed: text(32), motto: text(60) };
    dogs.push({ owner, dog_id: await owner("dogs/add", { card }) });
  }
}

const open = (capacity, price, shipping) =>
  admin("runs/open", { details: { title: text(60), capacity, price, shipping, note: text(500) } });
const show = id => admin("runs/one", { id });
const close = async (id, next_run_id) => admin("runs/close", { seen: await show(id), next_run_id });
const order = (run_id, n, terms) =>
  dogs[n].owner("orders/place", { run_id, dog_id: dogs[n].dog_id, terms });
const idsOf = rows => rows.map(row => row.dog_id);

async function fill(run_id, termsFor) {
  for (let n = 0; n < 300; n++) await order(run_id, n, termsFor(n));
  return run_id;
}

async function aFullLineTakesNoMore() {
  const full = await fill(await open(200, 1), () => ({ quantity: 100 }));
  const run = await show(full);
  assert.deepEqual(idsOf(run.lines), idsOf(dogs.slice(0, 200)));
  assert.deepEqual(idsOf(run.waiting), idsOf(dogs.slice(200, 300)));
  assert.ok(run.lines.every(line => line.cost === 0.5));
  await assert.rejects(order(full, 300, { quantity: 100 }), /takes up to 300 orders/);

  const other = await open(1, 1);
  for (const limit of [-0.01, 100000.01]) {
    await assert.rejects(order(other, 0, { quantity: 1, limit }), /limit from 0 to 100,000/);
  }

  for (const n of [0, 1, 300]) await order(other, n, { quantity: 1 });
  const before = await show(other);
  await assert.rejects(close(other, full), /more than 300 orders/);
  assert.deepEqual([await show(other), await show(full)], [before, run]);

  // An order that's already there doesn't count.
  await admin("orders/withdraw", { run_id: other, dog_id: dogs[300].dog_id, seen_quantity: 1 });
  await close(other, full);
  assert.deepEqual(await show(full), run);
}

async function theLargestBillCloses() {
  const id = await fill(await open(200, 10000), () => ({ quantity: 10000 }));
  await close(id);
  const run = await show(id);
  assert.ok(run.closed_at);
  assert.deepEqual([run.lines.length, run.sheets, run.bill], [200, 10000, 100000000]);
  assert.ok(run.lines.every(line => line.spaces === 1 && line.extra === 0 && line.cost === 500000));
}

async function theLargestChargeIsShared() {
  for (const shipping of [-0.01, 1000.01]) {
    await assert.rejects(open(200, 1, shipping), /charge from 0 to 1,000/);
  }

  const id = await fill(await open(200, 10000, 1000), () => ({ quantity: 10000 }));
  const { details, bill } = await show(id);
  assert.equal(bill, 100001000);
  await admin("runs/change", { id, details: { was: details, now: { ...details, shipping: 999.99 } } });
  const asked = { run_id: id, dog_id: dogs[199].dog_id, terms: { quantity: 10000 } };
  assert.deepEqual(await handler("orders/preview", asked), { gets: [10000, 500004.99, 4.99, 10000] });

  await close(id);
  const run = await show(id);
  assert.equal(run.bill, 100000999.99);
  assert.deepEqual(
    run.lines.map(line => [line.cost, line.shipping]),
    [...Array(199).fill([500005, 5]), [500004.99, 4.99]],
  );
  const handouts = await admin("handouts/list", { run_id: id });
  assert.deepEqual(handouts.map(it => it.share), [75000750, 25000249.99]);
}

// Each order that's set aside leaves more of the shipping to the rest, until nobody is left.
async function aChargeSetsEveryoneAside() {
  const id = await fill(await open(200, 0), n => ({ quantity: 10000 - n, limit: 4.99 }));
  const { details } = await show(id);
  await admin("runs/change", { id, details: { was: details, now: { ...details, shipping: 1000 } } });
  const run = await show(id);
  assert.deepEqual([run.lines.length, run.waiting_count, run.bill], [0, 300, 0]);
}

// The small orders have the first 100 set aside, who can only afford the shipping all together.
async function aLargeGroupRejoins() {
  const id = await fill(await open(200, 1, 1000), n =>
    n < 100 ? { quantity: 100, limit: 10.5 } : { quantity: 1, limit: 1 });
  const run = await show(id);
  assert.deepEqual(idsOf(run.lines), idsOf(dogs.slice(0, 100)));
  assert.deepEqual([run.sheets, run.bill, run.waiting_count], [50, 1050, 200]);
}

// All but the first are set aside, one at a time, and then moved to a run that has one order.
async function theLongestWaitingListMoves() {
  const [id, next] = [await open(200, 0), await open(200, 0.01)];
  await fill(id, n => ({ quantity: 10000 - n, limit: n === 0 ? null : 100 }));
  const { details } = await show(id);
  await admin("runs/change", { id, details: { was: details, now: { ...details, price: 10000 } } });
  assert.equal((await handler("runs/one", { id })).waiting_count, 299);
  assert.equal((await admin("contacts/list", { run_id: id })).length, 300);
  assert.equal((await admin("handouts/list", { run_id: id })).length, 1);
  const asked = { run_id: id, dog_id: dogs[299].dog_id };
  const [was, now] = [{ quantity: 9701, limit: 100 }, { quantity: 10000, limit: 100 }];
  assert.deepEqual(await handler("orders/preview", { ...asked, terms: now }), { waits: "limit" });
  await handler("orders/change", { ...asked, terms: { was, now } });
  await admin("runs/list", {});

  await order(next, 300, { quantity: 1 });
  await close(id, next);
  const { lines, waiting } = await show(next);
  assert.deepEqual(idsOf([...lines, ...waiting]), idsOf([dogs[300], ...dogs.slice(1, 300)]));
}

const env = { ...process.env, ADMIN_EMAIL: email, ADMIN_PASSWORD: password, SMTP: "log" };
const server = spawn(process.env.PROGRAM, { env, timeout: 120000 });
for (const stream of [server.stdout, server.stderr]) stream.on("data", data => (printed += data));
const stopped = once(server, "exit");
try {
  await waitFor("the server", () => fetch(`${origin}/healthz`).then(reply => reply.ok, () => false));
  await addDogs();
  await aFullLineTakesNoMore();
  await theLargestBillCloses();
  await theLongestWaitingListMoves();
  await theLargestChargeIsShared();
  await aChargeSetsEveryoneAside();
  await aLargeGroupRejoins();
  if (process.env.TIMES) console.log("The slowest of each call, in ms:", slowest);
} finally {
  server.kill();
  await stopped;
}
