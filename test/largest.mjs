#!/usr/bin/env node
// Sends the built server about the longest lists that fit in a request. Changes are saved one at a
// time, so every van waits for a slow one. The server gives up after 10 s of work, which fails this.
import assert from "node:assert/strict";
import { spawn } from "node:child_process";
import { randomUUID } from "node:crypto";
import { setTimeout as sleep } from "node:timers/promises";

const { PROGRAM, URL: address } = process.env;
const owner = { email: "owner@example.com", password: "a-long-password" };
const server = spawn(PROGRAM, {
  env: { ...process.env, DATA: "data", ADMIN_EMAIL: owner.email, ADMIN_PASSWORD: owner.password },
  stdio: "ignore",
  timeout: 120_000,
});

let cookie = "";

async function call(name, args) {
  const reply = await fetch(`${address}/_calls/${name}`, {
    method: "POST",
    headers: { cookie, "content-type": "application/json", "idempotency-key": randomUUID() },
    body: JSON.stringify(args),
  });
  const text = await reply.text();
  assert(reply.ok, `${name}: ${reply.status} ${text}`);
  cookie = reply.headers.get("set-cookie")?.split(";")[0] ?? cookie;
  return text ? JSON.parse(text) : null;
}

async function waitForServer() {
  for (let tries = 0; tries < 300; tries++) {
    if (await fetch(`${address}/healthz`).then((reply) => reply.ok, () => false)) return;
    await sleep(100);
  }
  assert.fail("the server didn't start");
}

async function addProduct(name) {
  const packing = { strips_per_carton: 5, sachets_per_strip: 12 };
  return call("products/add", { details: { name, packing } });
}

async function startDay(name) {
  const van_id = await call("vans/add", { details: { name, route: "", salesperson_id: null } });
  const { vans } = await call("vans/fleet", {});
  const day = { van_id, date: vans.find((van) => van.id == van_id).next_date };
  await call("days/start", day);
  return day;
}

const rowOf = (product_id, cartons) => ({ product_id, cartons, strips: 0, sachets: 0 });

try {
  await waitForServer();
  await call("account/sign_in", owner);

  const day = await startDay("Van 1");
  const rows = Array(20_000).fill(rowOf(await addProduct("Tea"), 2));
  await call("loading/load", { ...day, rows });
  assert.equal((await call("days/book", day)).lines[0].line.left.cartons, 40_000);
} finally {
  server.kill();
}
