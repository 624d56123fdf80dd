// The steps that a test can take in one tab of the game, and what it can expect there.
import assert from "node:assert/strict";
import { setTimeout as sleep } from "node:timers/promises";

// This runs before the page does. It makes it 9 January 2027, which is the day of bridge 9.
const prelude = `{
  const now = Date.now;
  Date.now = () => now() + ${new Date(2027, 0, 9, 9) - Date.now()};
  const open = indexedDB.open.bind(indexedDB);
  indexedDB.open = (...args) => {
    if (sessionStorage?.refusesBook) throw new DOMException("Refused", "SecurityError");
    return open(...args);
  };
  navigator.clipboard.writeText = async (text) => {
    if (window.refusesCopy) throw new DOMException("Refused", "NotAllowedError");
    window.copied = text;
  };
  window.named = (label) =>
    [...document.querySelectorAll("button")].findLast((it) => it.textContent.trim() === label);
  window.textOf = (selector) =>
    [...document.querySelectorAll(selector)]
      .map((it) => it.innerText.trim().replace(/\\s+/g, " "))
      .join(" | ");
}`;

export class Tab {
  // `send` gives this tab a command in Chromium's DevTools protocol.
  constructor(send, url) {
    this.send = send;
    this.url = url;
  }

  async open() {
    await this.send("Page.enable");
    await this.send("Page.addScriptToEvaluateOnNewDocument", { source: prelude });
    await this.load();
    return this;
  }

  bringToFront() {
    return this.send("Page.bringToFront");
  }

  async run(expression) {
    const reply = await this.send("Runtime.evaluate", { expression, returnByValue: true });
    return reply?.exceptionDetails ? undefined : reply?.result.value;
  }

  // The page draws and stores in its own time, so this asks until it gets the answer.
  async expect(expression, wanted = true) {
    for (let tries = 0; tries < 400; tries++) {
      if ((await this.run(expression)) === wanted) return;
      await sleep(50);
    }
    assert.equal(await this.run(expression), wanted, `${expression} is ${await this.run(expression)}`);
  }

  expectText(selector, text) {
    return this.expect(`textOf("${selector}")`, text);
  }

  refuseBook(isRefused) {
    return this.run(`sessionStorage.refusesBook = "${isRefused || ""}"`);
  }

  refuseCopy() {
    return this.run("window.refusesCopy = true");
  }

  async load() {
    await this.run("window.isOld = true");
    await this.send("Page.navigate", { url: this.url });
    await this.expect(`!window.isOld && !!named("New game")`);
  }

  async click(label) {
    await this.bringToFront();
    await this.expect(`(named("${label}").click(), true)`);
  }

  type(id, text) {
    return this.expect(`{
      const field = document.getElementById("${id}");
      field.value = "${text}";
      field.dispatchEvent(new Event("input", { bubbles: true }));
    }`);
  }

  async play(words) {
    await this.bringToFront();
    for (const word of words.split(/\s+/)) {
      await this.type("word", word);
      await this.run(`document.getElementById("word").form.requestSubmit()`);
      await this.expect(`textOf(".ledger .word").includes("${word.toUpperCase()}")`);
    }
  }

  async turnBack() {
    await this.click("Turn back");
    await this.click("End the game");
    await this.expect(`textOf(".finale h2").startsWith("Turned back")`);
  }

  async start(number) {
    await this.click("New game");
    await this.type("bridge-number", number);
    await this.click("Set out");
    await this.expect(`!named("Set out") && textOf("header p") === "Bridge ${number}"`);
  }

  // The copied result has six lines, and this is how the third begins.
  expectResult(start) {
    return this.expect(
      `named("Copy result").click();
      copied.split("\\n").length + ": " + copied.split("\\n")[2].split(" The magpie pays")[0]`,
      `6: ${start}`,
    );
  }

  // Waits until the book on disk has this many entries, whatever the page believes.
  expectStored(count) {
    return this.expect(
      `indexedDB.open("stet-files/").onsuccess = ({ target: { result: database } }) => {
        const counting = database.transaction("files").objectStore("files").count();
        counting.onsuccess = () => (window.storedCount = counting.result);
        database.close();
      };
      window.storedCount`,
      count,
    );
  }
}
