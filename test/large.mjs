#!/usr/bin/env node
// Runs the built server with a conference the size of the United Nations, and checks its board.
// One delegate is moved from seat to seat, and answers for each delegation in turn.
import assert from "node:assert/strict";
import { spawn } from "node:child_process";
import { setTimeout as sleep } from "node:timers/promises";

const [delegationCount, articleCount] = [193, 120];
const password = "a-long-password";
const settings = { ADMIN_EMAIL: "chair@example.com", ADMIN_PASSWORD: password, SMTP: "log" };
const server = spawn(process.env.PROGRAM, { env: { ...process.env, ...settings }, timeout: 300_000 });
let log = "";
for (const stream of [server.stdout, server.stderr]) stream.on("data", text => (log += text));

// Returns a function that calls an export, and keeps the session's cookie.
function client() {
  let cookie = "";
  return async (name, input = {}) => {
    const headers = { "content-type": "application/json", origin: process.env.URL, cookie };
    const request = { method: "POST", headers, body: JSON.stringify(input) };
    const reply = await fetch(`${process.env.URL}/_calls/${name}`, request);
    const body = await reply.text();
    assert.equal(reply.status, 200, `${name}: ${body}`);
    cookie = reply.headers.getSetCookie().map(line => line.split(";")[0]).join("; ") || cookie;
    return JSON.parse(body);
  };
}

async function eventually(find) {
  for (let tries = 0; tries < 600; tries++) {
    const found = await find();
    if (found) return found;
    await sleep(100);
  }
  assert.fail(`gave up waiting:\n${log}`);
}

const numbered = (count, line) => Array.from({ length: count }, (_, i) => line(i + 1)).join("\n");
const dayIn2999 = n => new Date(Date.UTC(2999, 0, n)).toISOString().slice(0, 10);

async function setUp(chair, delegate) {
  await chair("account/sign_in", { email: "chair@example.com", password });
  await chair("articles/add", { lines: numbered(articleCount, n => `${n} Subject ${n}`) });
  await chair("delegations/add", { lines: numbered(delegationCount, n => `State ${n}`) });
  await chair("people/invite", { name: "Ann", email: "ann@example.com", place: { role: "delegate" } });
  const code = await eventually(() => log.match(/\/reset#([\w.-]+)/)?.[1]);
  await delegate("reset/set_password", { code, password });
  await delegate("account/sign_in", { email: "ann@example.com", password });
}

// Moves the delegate, and returns the lines of their new delegation's answers.
async function sitIn(chair, delegate, delegation) {
  const { id, place } = (await chair("people/list")).find(person => person.name === "Ann");
  const seat = { role: "delegate", delegation_id: delegation.id };
  await chair("people/move", { id, change: { was: place, now: seat } });
  return (await delegate("answers/sheet")).lines;
}

// The nth delegation awaits word on the last article by the nth day, and is ready on the rest.
async function answerForAll(chair, delegate) {
  for (const [index, delegation] of (await chair("delegations/list")).entries()) {
    const lines = await sitIn(chair, delegate, delegation);
    const stance = { awaiting: dayIn2999(index + 1) };
    await delegate("answers/give", { seen: lines.slice(-1), stance, remark: "" });
    await delegate("answers/give", { seen: lines.slice(0, -1), stance: "ready", remark: "" });
  }
}

async function timed(call, name, input) {
  const start = performance.now();
  const result = await call(name, input);
  console.log(`${name} took ${Math.round(performance.now() - start)} ms`);
  return result;
}

// The page saves over its own answers by what the save returned, so that has to match the sheet.
async function correctEverything(delegate) {
  const { lines } = await timed(delegate, "answers/sheet");
  const rest = lines.slice(0, -1);
  const answer = await timed(delegate, "answers/give", { seen: rest, stance: "no_concern", remark: "é".repeat(500) });
  await timed(delegate, "answers/give", { seen: rest.map(line => ({ ...line, answer })), stance: "ready", remark: "" });
}

// Leaves 16 bundles of two and 88 lone articles, with a spread of dates.
async function spreadOut(chair, delegate, bundle) {
  await chair("bundles/dissolve", { seen: bundle });
  const lines = await sitIn(chair, delegate, (await chair("delegations/list"))[0]);
  for (let n = 0; n < 16; n++) {
    const article_ids = [lines[2 * n].article.id, lines[2 * n + 1].article.id];
    await chair("bundles/create", { details: { name: `Pair ${n}`, article_ids } });
  }
  for (let n = 0; n < articleCount; n += 3) {
    await delegate("answers/give", { seen: [lines[n]], stance: { awaiting: dayIn2999(1 + (n % 7)) }, remark: "" });
  }
}

// Two delegations fall silent. With those absent, the board is as it would be without them.
async function goOnWithoutTwo(chair, delegate) {
  const everyone = await chair("delegations/list");
  const silent = everyone.slice(-2);
  for (const delegation of silent) await delegate("answers/clear", { seen: await sitIn(chair, delegate, delegation) });
  const topics = async () => (await timed(chair, "board/for_day")).topics;
  const standings = async () => (await timed(chair, "survey/all")).delegations.map(it => it.standing);
  assert.deepEqual((await topics()).map(topic => topic.opening), Array(104).fill("undated"));

  const reports = await timed(chair, "reminders/send", { ids: everyone.map(it => it.id) });
  assert.deepEqual(reports.map(it => it.outcome), [...Array(191).fill("owes_nothing"), "nobody_to_mail", "reminded"]);
  await eventually(() => log.includes(`Missing: ${articleCount}`));

  await timed(chair, "absence/mark", { seen: await standings() });
  assert.ok((await topics()).every(topic => topic.opening === "undated"));
  await timed(chair, "absence/end", { seen: await standings() });

  await chair("absence/mark", { seen: (await standings()).slice(-2) });
  const withAbsent = await topics();
  assert.ok(withAbsent.every(topic => topic.opening !== "undated") && withAbsent.some(topic => topic.splits.length));
  for (const seen of silent) await chair("delegations/remove", { seen });
  const absent = silent.map(it => it.name);
  assert.deepEqual(withAbsent, (await topics()).map(topic => ({ ...topic, absent })));
}

// Today's agenda has the whole treaty, and goes ahead of the one item that a later day has of it.
async function carryEverythingOver(chair) {
  const { today, topics } = await chair("board/for_day");
  const items = topics.map(topic => topic.item).reverse();
  const day = dayIn2999(3);
  const publish = (day, items) =>
    chair("agendas/publish", { day, seen: null, picks: items.map(item => ({ item, is_forced: true })), note: "" });
  await publish(today, items);
  await publish(day, items.slice(0, 1));

  const days = { source_day: today, day };
  const seen = await timed(chair, "carrying/preview", days);
  await timed(chair, "carrying/carry_over", { ...days, seen, insisted: seen.early });
  const { agendas } = await chair("agendas/published");
  assert.deepEqual(agendas.map(agenda => agenda.items), [items, [...items.slice(1), items[0]]]);
}

try {
  await eventually(() => fetch(`${process.env.URL}/healthz`).then(reply => reply.ok, () => false));
  const [chair, delegate] = [client(), client()];
  await setUp(chair, delegate);
  await answerForAll(chair, delegate);
  await correctEverything(delegate);

  // One bundle whose last article holds it up is the longest search for a split.
  const article_ids = (await chair("articles/list")).map(article => article.id);
  await chair("bundles/create", { details: { name: "The whole treaty", article_ids } });
  const [topic] = (await timed(chair, "board/for_day")).topics;
  assert.deepEqual(topic.opening, { on: dayIn2999(delegationCount) });
  assert.deepEqual(topic.splits.map(split => [split.article.id, split.rest]), [[article_ids.at(-1), "now"]]);
  const { rows } = await timed(chair, "survey/all");
  assert.equal(rows.length, articleCount);
  assert.ok(rows.every(row => row.answers.every(answer => answer.author_email === "ann@example.com")));

  await spreadOut(chair, delegate, topic.bundle);
  await goOnWithoutTwo(chair, delegate);
  await carryEverythingOver(chair);
} finally {
  server.kill();
}
