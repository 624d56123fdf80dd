#!/usr/bin/env node
// Plays the built site in a Chromium that refuses some of its storage, which a page test can't do.
import assert from "node:assert/strict";
import { spawn, spawnSync } from "node:child_process";
import { once } from "node:events";
import fs from "node:fs";
import http from "node:http";
import os from "node:os";
import path from "node:path";
import { setTimeout as sleep } from "node:timers/promises";

const theWin = `are acts bind gals fetid flour fable fabric famine glowed hubbub feinted glutton
  grooved newsmen horizon watched ladybug ketchup mew`;

const chromium = [process.env.CHROME_PATH, process.env.CHROME, "chromium", "google-chrome"].find(
  (name) => name && spawnSync(name, ["--version"]).status === 0,
);
if (!chromium) {
  fs.writeFileSync(process.env.SKIP_FILE, "Chromium wasn't found.");
  process.exit(0);
}

const types = { ".html": "text/html", ".js": "text/javascript", ".svg": "image/svg+xml" };
const server = http.createServer((request, response) => {
  const name = request.url.split("?")[0].replace(/\/$/, "/index.html");
  const file = path.join(process.env.SITE, name);
  if (!fs.existsSync(file)) return response.writeHead(404).end();
  response.writeHead(200, { "content-type": types[path.extname(file)] ?? "text/plain" });
  response.end(fs.readFileSync(file));
});
await once(server.listen(0, "127.0.0.1").unref(), "listening");

// This runs before the page does. It makes it 9 January 2027, which is the day of bridge 9.
const prelude = `{
  const now = Date.now;
  Date.now = () => now() + ${new Date(2027, 0, 9, 9) - Date.now()};
  const open = indexedDB.open.bind(indexedDB);
  indexedDB.open = (...args) => {
    if (sessionStorage?.refusesBook) throw new DOMException("Refused", "SecurityError");
    return open(...args);
  };
  navigator.clipboard.writeText = async (text) => void (window.copied = text);
  window.named = (label) =>
    [...document.querySelectorAll("button")].findLast((it) => it.textContent.trim() === label);
  window.textOf = (selector) =>
    [...document.querySelectorAll(selector)]
      .map((it) => it.innerText.trim().replace(/\\s+/g, " "))
      .join(" | ");
}`;

class Tab {
  constructor(send) {
    this.send = send;
  }

  async run(expression) {
    const reply = await this.send("Runtime.evaluate", { expression, returnByValue: true });
    return reply?.exceptionDetails ? undefined : reply?.result.value;
  }

  // The page draws and stores in its own time, so this asks until it gets the answer.
  async expect(expression, wanted = true) {
    for (let tries = 0; tries < 400; tries++) {
      if ((await this.run(expression)) === wanted) return;
      await sleep(50);
    }
    assert.equal(await this.run(expression), wanted, `${expression} is ${await this.run(expression)}`);
  }

  expectText(selector, text) {
    return this.expect(`textOf("${selector}")`, text);
  }

  refuseBook(isRefused) {
    return this.run(`sessionStorage.refusesBook = "${isRefused || ""}"`);
  }

  async load() {
    await this.run("window.isOld = true");
    await this.send("Page.navigate", { url: `http://127.0.0.1:${server.address().port}/` });
    await this.expect(`!window.isOld && !!named("New game")`);
  }

  async click(label) {
    await this.send("Page.bringToFront");
    await this.expect(`(named("${label}").click(), true)`);
  }

  type(id, text) {
    return this.expect(`{
      const field = document.getElementById("${id}");
      field.value = "${text}";
      field.dispatchEvent(new Event("input", { bubbles: true }));
    }`);
  }

  async play(words) {
    await this.send("Page.bringToFront");
    for (const word of words.split(/\s+/)) {
      await this.type("word", word);
      await this.run(`document.getElementById("word").form.requestSubmit()`);
      await this.expect(`textOf(".ledger .word").includes("${word.toUpperCase()}")`);
    }
  }

  async turnBack() {
    await this.click("Turn back");
    await this.click("End the game");
    await this.expect(`textOf(".finale h2").startsWith("Turned back")`);
  }

  async start(number) {
    await this.click("New game");
    await this.type("bridge-number", number);
    await this.click("Set out");
    await this.expect(`!named("Set out") && textOf("header p") === "Bridge ${number}"`);
  }

  // The copied result has six lines, and this is how the third begins.
  expectResult(start) {
    return this.expect(
      `named("Copy result").click();
      copied.split("\\n").length + ": " + copied.split("\\n")[2].split(" The magpie pays")[0]`,
      `6: ${start}`,
    );
  }

  // Waits until the book on disk has this many entries, whatever the page believes.
  expectStored(count) {
    return this.expect(
      `indexedDB.open("stet-files/").onsuccess = ({ target: { result: database } }) => {
        const counting = database.transaction("files").objectStore("files").count();
        counting.onsuccess = () => (window.storedCount = counting.result);
        database.close();
      };
      window.storedCount`,
      count,
    );
  }
}

// Runs a test in a browser that has never seen the game, and gives it a way to open tabs.
async function test(title, flags, body) {
  console.log(title);
  const profile = fs.mkdtempSync(path.join(os.tmpdir(), "troll-"));
  const browser = spawn(
    chromium,
    ["--headless", "--no-sandbox", "--remote-debugging-pipe", `--user-data-dir=${profile}`, ...flags],
    { stdio: ["ignore", "ignore", "ignore", "pipe", "pipe"] },
  );
  const awaited = new Map();
  let unread = "";
  browser.stdio[4].setEncoding("utf8").on("data", (text) => {
    const messages = (unread + text).split("\0");
    unread = messages.pop();
    for (const { id, result } of messages.map((it) => JSON.parse(it))) awaited.get(id)?.(result);
  });
  const send = (method, params, sessionId) =>
    new Promise((resolve) => {
      const id = awaited.size + 1;
      awaited.set(id, resolve);
      browser.stdio[3].write(JSON.stringify({ id, method, params, sessionId }) + "\0");
    });

  async function openTab() {
    const { targetId } = await send("Target.createTarget", { url: "about:blank" });
    const { sessionId } = await send("Target.attachToTarget", { targetId, flatten: true });
    const tab = new Tab((method, params) => send(method, params, sessionId));
    await tab.send("Page.enable");
    await tab.send("Page.addScriptToEvaluateOnNewDocument", { source: prelude });
    await tab.load();
    return tab;
  }

  try {
    await body(openTab);
  } finally {
    send("Browser.close");
    await once(browser, "exit");
    fs.rmSync(profile, { recursive: true, force: true, maxRetries: 10 });
  }
}

await test("a win stands with local storage off", ["--disable-local-storage"], async (openTab) => {
  const [first, second] = [await openTab(), await openTab()];
  await first.play(theWin);
  await first.expectStored(1);
  await second.send("Page.bringToFront");
  await second.expectText("header .badge", "Practice");
  await second.play("river");
  await second.turnBack();
  await second.expectStored(2);
  await first.load();
  await first.click("Toll book");
  await first.expectText(
    ".games tbody tr",
    "2027-01-09 Practice 9 Little Gruff Turned back 1 0 0 | 2027-01-09 9 Little Gruff Across 20 20 0",
  );
  await first.expect(`textOf(".bests dd").startsWith("20 ")`);
  await first.expectText(".streaks dd", "1 | 1");
});

await test("a replay isn't sent as a first try while the book can't be read", [], async (openTab) => {
  const tab = await openTab();
  await tab.play("are");
  await tab.turnBack();
  await tab.expectStored(1);
  await tab.start(10);
  await tab.refuseBook(true);
  await tab.load();
  await tab.start(9);
  await tab.play(theWin);
  await tab.expectResult("0 hints.");
  await tab.refuseBook(false);
  await tab.load();
  await tab.expectResult("Practice, 0 hints.");
});

// An entry waits in the save until the move after it's stored, and a page knows what it has read.
for (const [earlier, isReloaded, whileRefused, afterward] of [
  ["nowhere", true, "0 hints.", "First try, 0 hints."],
  ["nowhere", false, "0 hints.", "First try, 0 hints."],
  ["in the save", true, "Practice, 0 hints.", "Practice, 0 hints."],
  ["in the book", true, "0 hints.", "Practice, 0 hints."],
  ["in the book", false, "Practice, 0 hints.", "Practice, 0 hints."],
]) {
  const title = `a result says only what's known, with an earlier game ${earlier}`;
  await test(`${title}${isReloaded ? ", after a reload" : ""}`, [], async (openTab) => {
    const tab = await openTab();
    if (earlier !== "nowhere") {
      await tab.play("are");
      await tab.turnBack();
      await tab.expectStored(1);
    }
    if (earlier === "in the book") await tab.start(10);
    await tab.refuseBook(true);
    if (isReloaded) await tab.load();
    await tab.start(9);
    await tab.play("river");
    await tab.turnBack();
    await tab.expectResult(whileRefused);
    await tab.refuseBook(false);
    await tab.load();
    await tab.expectResult(afterward);
  });
}
