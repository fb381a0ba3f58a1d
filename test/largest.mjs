#!/usr/bin/env node
// Builds the largest serials that are allowed in the built server, and checks that guessing in them
// is still quick. Each has 40 questions and 80 links, with 2,000 combinations of open answers.
import assert from "node:assert/strict";
import { spawn } from "node:child_process";
import { randomUUID } from "node:crypto";
import { setTimeout as sleep } from "node:timers/promises";

const password = "a-long-password";
const settings = { ADMIN_EMAIL: "admin@example.com", ADMIN_PASSWORD: password, SMTP: "log" };
const server = spawn(process.env.PROGRAM, { env: { ...process.env, ...settings } });
let log = "";
for (const stream of [server.stdout, server.stderr]) stream.on("data", (text) => (log += text));

// Returns a function that calls the server as one person, and keeps their cookie.
function client() {
  let cookie = "";
  return async (name, args) => {
    const reply = await fetch(`${process.env.URL}/_calls/${name}`, {
      method: "POST",
      headers: { "content-type": "application/json", "idempotency-key": randomUUID(), cookie },
      body: JSON.stringify(args),
    });
    cookie = reply.headers.get("set-cookie")?.split(";")[0] ?? cookie;
    const text = await reply.text();
    assert(reply.ok, `${name}: ${text}`);
    return JSON.parse(text);
  };
}

async function eventually(attempt) {
  for (let tries = 0; tries < 300; tries++) {
    const result = await attempt();
    if (result) return result;
    await sleep(100);
  }
  assert.fail(`gave up waiting:\n${log}`);
}

async function ask(editor, id, size) {
  const answers = Array.from({ length: size }, (_, i) => ({ id: i + 1, text: `Answer ${i + 1}` }));
  await editor("drafting/add_question", { id, wording: { text: "Which?", answers } });
}

async function publish(editor, id, shown = []) {
  await editor("drafting/publish", { id, seen: await editor("drafting/draft", { id }), shown });
}

async function timed(what, work) {
  const started = performance.now();
  await work();
  const time = performance.now() - started;
  console.log(`${what} took ${time.toFixed(0)} ms.`);
  assert(time < 5000);
}

async function largestSerial(editor) {
  const id = await editor("serials/start", { cover: { title: "The Longest", blurb: "" } });
  for (let question = 1; question <= 35; question++) {
    await ask(editor, id, 6);
    await publish(editor, id);
    const verdicts = [{ question, outcome: { settled: 1 } }];
    await editor("chapters/post", { id, seen: question - 1, verdicts, title: "Next", recap: "" });
  }

  for (const size of [5, 5, 5, 4, 4]) await ask(editor, id, size);
  for (let n = 0; n < 80; n++) {
    const answers = [n % 5, Math.floor(n / 5) % 4, Math.floor(n / 20), 0, 0];
    const picks = answers.map((answer, i) => ({ question: 36 + i, answer: answer + 1 }));
    await editor("drafting/add_link", { id, picks, reason: "" });
  }

  await publish(editor, id);
  return id;
}

// Eight strands of 2,000 combinations each. The story never answers the first seven, and the last
// gets there by a new answer.
async function mostUnanswered(editor) {
  const id = await editor("serials/start", { cover: { title: "The Vaguest", blurb: "" } });
  for (let strand = 0; strand < 8; strand++) {
    for (const size of [5, 5, strand === 7 ? 4 : 5, 4, 4]) await ask(editor, id, size);
    const questions = (await editor("drafting/draft", { id })).questions.map((it) => it.id);
    for (let n = 0; n < 10; n++) {
      const answers = [n % 5, Math.floor(n / 5), 0, 0, 0];
      const picks = answers.map((answer, i) => ({ question: questions[i], answer: answer + 1 }));
      await editor("drafting/add_link", { id, picks, reason: "" });
    }

    await publish(editor, id);
    if (strand === 7) {
      await addFifthAnswer(editor, id, questions[2]);
      break;
    }

    const verdicts = questions.map((question) => ({ question, outcome: "never_answered" }));
    await editor("chapters/post", { id, seen: strand, verdicts, title: "Next", recap: "" });
  }

  return id;
}

// The links take too few endings to change any other question's figures.
async function addFifthAnswer(editor, id, question) {
  await editor("drafting/add_answer", { id, question_id: question, text: "A stranger" });
  const shown = [1, 2, 3, 4].map((answer) => ({ pick: { question, answer }, was: "25%", now: "20%" }));
  await timed("Publishing a new answer", () => publish(editor, id, shown));
}

// Clears all but two answers of each open question, and brings them back.
async function clearAndBringBack(editor, id, chapters) {
  const prices = async () => (await editor("trends/list", { id })).map((it) => it.readings.at(-1).prices);
  const before = await prices();
  const open = (await editor("serials/one", { id })).plot.questions.slice(-5);
  const picks = open.flatMap((question) =>
    question.wording.answers.slice(2).map((answer) => ({ question: question.id, answer: answer.id })),
  );

  const post = (seen, clearings) =>
    editor("chapters/post", { id, seen, verdicts: [], title: "Next", recap: "", clearings });
  await timed("Clearing", () => post(chapters, { cleared: picks }));
  assert.notDeepEqual(await prices(), before);
  await timed("Bringing back", () => post(chapters + 1, { brought_back: picks }));
  assert.deepEqual(await prices(), before);
}

// One chapter clears all but one answer of each open question, and calls them all off.
async function callOff(editor, id, seen) {
  const { questions, links } = (await editor("serials/one", { id })).plot;
  const open = questions.slice(-5);
  const verdicts = open.map((question) => ({ question: question.id, outcome: "called_off" }));
  const cleared = open.flatMap((question) =>
    question.wording.answers.slice(1).map((answer) => ({ question: question.id, answer: answer.id })),
  );

  const shown = { lifted_links: links.slice(-10), lifted_clearings: cleared };
  await timed("Calling off", () =>
    editor("chapters/post", { id, seen, verdicts, title: "Last", recap: "", clearings: { cleared }, shown }),
  );
}

async function joined() {
  const reader = client();
  const details = { name: "Ann", email: "ann@example.com", password };
  await reader("account/join", { ...details, code: null });
  const code = await eventually(() => log.match(/Your code to join"\nmail: +(\S+)/)?.[1]);
  await reader("account/join", { ...details, code });
  return reader;
}

async function timeGuesses(reader, id, chapters) {
  const times = [];
  for (let n = 0; n < 50; n++) {
    const { question, readings } = (await reader("trends/list", { id }))[n % 5];
    const pick = { question: question.id, answer: (n % 4) + 1 };
    const started = performance.now();
    await reader("guessing/place", { id, pick, seen: readings.at(-1).prices[n % 4], stake: 20 });
    times.push(performance.now() - started);
  }

  assert.equal((await reader("serials/one", { id })).points, 1000 + chapters * 100 - 50 * 20);
  const median = times.sort((a, b) => a - b)[times.length / 2];
  console.log(`A guess took ${median.toFixed(0)} ms.`);
  assert(median < 1000);
}

try {
  await eventually(() => fetch(`${process.env.URL}/healthz`).then((it) => it.ok, () => false));
  const editor = client();
  await editor("account/sign_in", { email: settings.ADMIN_EMAIL, password });
  const reader = await joined();
  await timeGuesses(reader, await largestSerial(editor), 35);
  const vaguest = await mostUnanswered(editor);
  await timeGuesses(reader, vaguest, 7);
  await clearAndBringBack(editor, vaguest, 7);
  await callOff(editor, vaguest, 9);
} finally {
  server.kill();
}
