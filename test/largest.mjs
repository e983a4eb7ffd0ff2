#!/usr/bin/env node
// Gives the built server the longest project, hundreds of requests, proposals and people, and the largest attachments.
import assert from "node:assert/strict";
import { spawn } from "node:child_process";
import { setTimeout as sleep } from "node:timers/promises";

const { PROGRAM, URL: site } = process.env;
const admin = { email: "admin@example.com", password: "a-long-password" };
const server = spawn(PROGRAM, {
  env: { ...process.env, SMTP: "log", ADMIN_EMAIL: admin.email, ADMIN_PASSWORD: admin.password },
  timeout: 120_000,
});
let cookie = "";
let log = "";
for (const stream of [server.stdout, server.stderr]) stream.on("data", text => (log += text));

// The mail is printed in the log.
async function invitationCode() {
  for (let tries = 0; tries < 300; tries++) {
    const link = log.match(/\/reset#(\w+)"/);
    if (link) return link[1];
    await sleep(100);
  }

  assert.fail(`no invitation was sent:\n${log}`);
}

async function call(name, args, files) {
  const headers = { cookie, origin: site, "idempotency-key": crypto.randomUUID() };
  let body = JSON.stringify(args);
  if (files) {
    body = new FormData();
    body.append("arguments", JSON.stringify({ ...args, files: files.length }));
    for (const bytes of files) body.append("files", new Blob([bytes]), "proof.png");
  } else {
    headers["content-type"] = "application/json";
  }

  const reply = await fetch(`${site}/_calls/${name}`, { method: "POST", headers, body });
  const text = await reply.text();
  assert(reply.ok, `${name}: ${reply.status} ${text}`);
  cookie ||= reply.headers.getSetCookie().map(line => line.split(";")[0]).join("; ");
  return text && JSON.parse(text);
}

try {
  for (let tries = 0; tries < 100 && !(await fetch(`${site}/healthz`).catch(() => {}))?.ok; tries++) {
    await sleep(100);
  }

  await call("account/sign_in", admin);
  const start = new Date(Date.now() - 365 * 86_400_000).toISOString().slice(0, 10);
  const id = await call("projects/create", {
    wanted: { name: "Atlas", client: "Fern", start, working_days: 1000, zone: "Pacific/Auckland" },
  });

  await call("contacts/add", { project_id: id, name: "Cleo", email: "cleo@example.com" });
  await call("reset/set_password", { code: await invitationCode(), password: admin.password });

  // This comes first, since the guests who are added below get 120,000 mails.
  const stalled = await call("projects/create", {
    wanted: { name: "Signs", client: "Fern", start, working_days: 1, zone: "Pacific/Auckland" },
  });
  await call("contacts/add", { project_id: stalled, name: "Cleo", email: "cleo@example.com" });
  const blocking = { project_id: stalled, wanted: { title: "é".repeat(120), message: "", is_blocking: true } };
  for (let count = 0; count < 300; count++) await call("requests/post", blocking, []);
  const [only] = await call("contacts/accounts", { project_id: stalled });
  for (const is_disabled of [true, false]) await call("people/set_disabled", { id: only.id, is_disabled });
  const warnings = () => log.match(/clock isn't running for a request/g)?.length ?? 0;
  console.time("warning the studio of 300 requests");
  for (let tries = 0; tries < 600 && warnings() < 300; tries++) await sleep(100);
  console.timeEnd("warning the studio of 300 requests");
  assert.equal(warnings(), 300);

  const request = { project_id: id, wanted: { title: "Proofs", message: "é".repeat(5000), is_blocking: true } };
  const picture = Buffer.alloc(10_000_000);
  picture.write("89504e470d0a1a0a0000000d49484452", "hex");
  await call("requests/post", request, Array(5).fill(picture));
  for (let number = 2; number <= 300; number++) await call("requests/post", request, []);

  const download = await fetch(`${site}/files/${id}/1/0/4`, { headers: { cookie } });
  assert.equal(download.headers.get("content-type"), "image/png");
  assert(picture.equals(Buffer.from(await download.arrayBuffer())));

  console.time("the project's overview");
  const overview = await call("overviews/one", { id });
  console.timeEnd("the project's overview");
  assert.equal(overview.timeline.days.length, 1000);
  assert.equal(overview.open_requests.length, 300);
  assert.equal((await call("threads/list", { project_id: id })).length, 300);

  // The project began a year ago, but its requests didn't.
  assert.equal(overview.timeline.client_days, 0);

  // As many again have a date, from a few days ahead to nearly a year.
  const weekdays = Array.from({ length: 360 }, (_, count) => new Date(Date.now() + (count + 3) * 86_400_000))
    .filter(date => date.getUTCDay() % 6 !== 0)
    .map(date => date.toISOString().slice(0, 10));
  console.time("300 requests with dates");
  for (let count = 0; count < 300; count++) {
    const wanted = { ...request.wanted, is_blocking: false, stops_on: weekdays[count % weekdays.length] };
    await call("requests/post", { project_id: id, wanted }, []);
  }

  console.timeEnd("300 requests with dates");
  assert.equal((await call("overviews/one", { id })).open_requests.filter(it => it.coming_stop).length, 300);

  // With only invitees beside her, Cleo can't be taken off, and disabling her resumes all the work.
  for (let count = 1; count <= 200; count++) {
    await call("contacts/add", { project_id: id, name: "é".repeat(100), email: `guest${count}@example.com` });
  }

  // Cleo agrees to 30 days off at a time, for most of the coming year.
  const studio = cookie;
  cookie = "";
  await call("account/sign_in", { ...admin, email: "cleo@example.com" });
  const client = cookie;
  const words = "é".repeat(5000);
  async function agreeOn(project_id, terms) {
    cookie = studio;
    const number = await call("proposals/propose", { project_id, wanted: { reason: words, ...terms } });
    cookie = client;
    await call("proposals/agree", { project_id, number, note: words });
    cookie = studio;
  }

  console.time("agreeing to 240 days off");
  for (let from = 0; from < 240; from += 30) await agreeOn(id, { days_off: weekdays.slice(from, from + 30) });
  console.timeEnd("agreeing to 240 days off");
  assert.equal((await call("overviews/one", { id })).timeline.days.length, 1240);

  // Another project grows to the longest in 333 changes, and is delivered.
  const grown = await call("projects/create", {
    wanted: { name: "Menu", client: "Fern", start, working_days: 1, zone: "Pacific/Auckland" },
  });
  await call("contacts/add", { project_id: grown, name: "Cleo", email: "cleo@example.com" });
  console.time("333 changes");
  for (let count = 1; count <= 333; count++) await agreeOn(grown, { more_days: 3 });
  console.timeEnd("333 changes");
  await assert.rejects(agreeOn(grown, { more_days: 1 }), /1,000 working days at most/);
  console.time("the list of projects");
  assert.deepEqual((await call("overviews/under_way", {})).map(it => it.proposals.length), [0, 333, 8]);
  console.timeEnd("the list of projects");
  console.time("the addresses that agreed");
  const addresses = JSON.stringify(await call("agreements/addresses", { project_id: grown }));
  console.timeEnd("the addresses that agreed");
  assert.equal(addresses.match(/cleo@example\.com/g).length, 333);
  await call("projects/deliver", { id: grown });
  assert.equal((await call("overviews/deliveries", {}))[0].extra_days, 999);

  const accounts = await call("contacts/accounts", { project_id: id });
  assert.equal(accounts.filter(account => account.is_invited).length, 200);
  const cleo = accounts.find(account => !account.is_invited);
  await assert.rejects(call("contacts/remove", { project_id: id, user_id: cleo.id }), /who can sign in/);
  console.time("disabling the last client");
  await call("people/set_disabled", { id: cleo.id, is_disabled: true });
  console.timeEnd("disabling the last client");
  assert((await call("threads/list", { project_id: id })).every(thread => !thread.standing.is_blocking));
  assert.equal(await call("projects/may_delete", { id }), false);
} finally {
  server.kill();
}
