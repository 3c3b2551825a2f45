#!/usr/bin/env node
// Sends the built server about the longest lists that fit in a request. Changes are saved one at a
// time, so every van waits for a slow one. The server gives up after 10 s of work, which fails this.
import assert from "node:assert/strict";
import { spawn } from "node:child_process";
import { randomUUID } from "node:crypto";
import { setTimeout as sleep } from "node:timers/promises";

const { PROGRAM, URL: address } = process.env;
const owner = { email: "owner@example.com", password: "a-long-password" };
const server = spawn(PROGRAM, {
  env: { ...process.env, DATA: "data", ADMIN_EMAIL: owner.email, ADMIN_PASSWORD: owner.password },
  stdio: "ignore",
  timeout: 120_000,
});

let cookie = "";

async function call(name, args) {
  const reply = await fetch(`${address}/_calls/${name}`, {
    method: "POST",
    headers: { cookie, "content-type": "application/json", "idempotency-key": randomUUID() },
    body: JSON.stringify(args),
  });
  const text = await reply.text();
  assert(reply.ok, `${name}: ${reply.status} ${text}`);
  cookie = reply.headers.get("set-cookie")?.split(";")[0] ?? cookie;
  return text ? JSON.parse(text) : null;
}

async function waitForServer() {
  for (let tries = 0; tries < 300; tries++) {
    if (await fetch(`${address}/healthz`).then((reply) => reply.ok, () => false)) return;
    await sleep(100);
  }
  assert.fail("the server didn't start");
}

async function addProduct(name) {
  const packing = { strips_per_carton: 5, sachets_per_strip: 12 };
  const prices = { carton: 100_000, strip: 100_000, sachet: 100_000 };
  return call("products/add", { details: { name, packing, prices } });
}

async function startNextDay(van_id) {
  const { vans } = await call("vans/fleet", {});
  const day = { van_id, date: vans.find((van) => van.id == van_id).next_date };
  await call("days/start", day);
  return day;
}

const rowOf = (product_id, cartons) => ({ product_id, cartons, strips: 0, sachets: 0 });
const cartonsLeft = (book) => book.lines.reduce((sum, { line }) => sum + line.left.cartons, 0);

// This holds for a van that has only been loaded, with whole cartons.
const restockedIn = (book) =>
  Object.fromEntries(book.lines.map(({ product_id, line }) => [product_id, line.loaded.cartons * 60]));

// Uses every mutation that takes a list or changes many lines, with a row for each id.
async function playDay(van, productIds) {
  const details = { name: van, route: "", salesperson_id: null };
  const day = await startNextDay(await call("vans/add", { details }));
  const load = { ...day, rows: productIds.map((id) => rowOf(id, 3)), seen: {} };
  await call("loading/load", load);
  await assert.rejects(call("loading/load", load), /has just been loaded or unloaded/);

  const rows = productIds.map((id) => rowOf(id, 1));
  await call("loading/unload", { ...day, rows, seen: restockedIn(await call("days/book", day)) });
  const book = await call("days/book", day);
  assert.equal(cartonsLeft(book), 2 * productIds.length);

  const counts = productIds.map((id) => rowOf(id, book.lines[0].line.left.cartons));
  const seen = { lines: book.lines, takings: book.takings };
  const close = (counts) => call("closing/close_day", { ...day, seen, counts, cash: null, note: "" });
  await assert.rejects(close([...counts, counts[0]]), /"Product 0 is counted more than once\."/);
  await close(counts.slice(0, book.lines.length));
  const nextDay = await startNextDay(day.van_id);
  assert.equal(cartonsLeft(await call("days/book", nextDay)), 2 * productIds.length);
}

// Sells all that a van can hold of every product, at the highest price, on one bill.
async function playLargestBill(productIds) {
  const [{ id: salesperson_id }] = await call("people/list", {});
  const details = { name: "One long bill", route: "", salesperson_id };
  const day = await startNextDay(await call("vans/add", { details }));
  const stock = { cartons: 0, strips: 0, sachets: 100_000_000 };
  const rows = productIds.map((product_id) => ({ product_id, ...stock }));
  await call("loading/load", { ...day, rows, seen: {} });

  const { prices } = await call("days/book", day);
  const itemOf = (id) => ({ product_id: id, order: stock, seen: { stock, prices: prices[id] } });
  const bill = { ...day, wanted: productIds.map(itemOf), shop: "", payment: "cash" };
  const tooMuch = bill.wanted.map((item) => ({ ...item, order: { ...stock, cartons: 1 } }));
  await assert.rejects(call("sales/sell", { ...bill, wanted: tooMuch }), /enough Product 1999\./);
  await call("bills/cancel", { ...day, number: await call("sales/sell", bill) });
  const { items } = await call("bills/get", { ...day, number: await call("sales/sell", bill) });
  assert.equal(items.length, productIds.length);
  assert.equal((await call("bills/list", day)).length, 2);

  const { lines, takings } = await call("days/book", day);
  const seen = { lines, takings };
  await call("closing/close_day", { ...day, seen, counts: [], cash: 0.01, note: "" });
  const { days } = await call("history/month", { asked: day.date.slice(0, 7) });
  const { sales, tally } = days.find(({ van_id }) => van_id == day.van_id);
  const paise = BigInt(productIds.length) * 10n ** 15n;
  assert.deepEqual([BigInt(sales), BigInt(tally.cash_surplus)], [paise, 1n - paise]);
}

try {
  await waitForServer();
  await call("account/sign_in", owner);

  const productIds = [];
  for (let n = 0; n < 2_000; n++) productIds.push(await addProduct(`Product ${n}`));
  await playDay("Every product once", productIds);
  await playDay("One product over and over", Array(20_000).fill(productIds[0]));
  await playLargestBill(productIds);
} finally {
  server.kill();
}
