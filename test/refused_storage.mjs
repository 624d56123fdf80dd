#!/usr/bin/env node
// Plays the built site in a Chromium that refuses some of its storage, or its clipboard, which a
// page test can't do.
import { test } from "./driver/chromium.mjs";

const theWin = `are acts bind gals fetid flour fable fabric famine glowed hubbub feinted glutton
  grooved newsmen horizon watched ladybug ketchup mew`;

await test("a win stands with local storage off", ["--disable-local-storage"], async (openTab) => {
  const [first, second] = [await openTab(), await openTab()];
  await first.play(theWin);
  await first.expectStored(1);
  await second.bringToFront();
  await second.expectText("header .badge", "Practice");
  await second.play("river");
  await second.turnBack();
  await second.expectStored(2);
  await first.load();
  await first.click("Toll book");
  await first.expectText(
    ".games tbody tr",
    "2027-01-09 Practice 9 Little Gruff Turned back 1 0 0 | 2027-01-09 9 Little Gruff Across 20 20 0",
  );
  await first.expect(`textOf(".bests dd").startsWith("20 ")`);
  await first.expectText(".streaks dd", "1 | 1");
});

await test("play goes on while the book can't be read, and is entered later", [], async (openTab) => {
  const tab = await openTab();
  await tab.play("are");
  await tab.turnBack();
  await tab.expectStored(1);
  await tab.start(10);
  await tab.refuseBook(true);
  await tab.load();
  await tab.expectText(
    ".book-warning",
    "The toll book can’t be read, so it’s been left as it is. You can play on.",
  );
  await tab.click("Toll book");
  await tab.expect(`textOf(".games").endsWith("None that can be read.")`);
  await tab.expectText(".streaks, .bests", "");
  await tab.click("Close");
  await tab.play("ace");
  await tab.turnBack();
  await tab.expectText(".standing div", "HINTS USED 0 | MAGPIE’S PRICE 16");

  await tab.refuseBook(false);
  await tab.load();
  await tab.click("Toll book");
  await tab.expectText(
    ".games tbody tr",
    "2027-01-09 10 Little Gruff Turned back 1 0 0 | 2027-01-09 9 Little Gruff Turned back 1 0 0",
  );
  await tab.expectText(".book-warning", "");
  await tab.expectStored(2);
});

await test("a replay isn't sent as a first try while the book can't be read", [], async (openTab) => {
  const tab = await openTab();
  await tab.play("are");
  await tab.turnBack();
  await tab.expectStored(1);
  await tab.start(10);
  await tab.refuseBook(true);
  await tab.load();
  await tab.start(9);
  await tab.play(theWin);
  await tab.expectResult("0 hints.");
  await tab.refuseBook(false);
  await tab.load();
  await tab.expectResult("Practice, 0 hints.");
});

// An entry waits in the save until the move after it's stored, and a page knows what it has read.
for (const [earlier, isReloaded, whileRefused, afterward] of [
  ["nowhere", true, "0 hints.", "First try, 0 hints."],
  ["nowhere", false, "0 hints.", "First try, 0 hints."],
  ["in the save", true, "Practice, 0 hints.", "Practice, 0 hints."],
  ["in the book", true, "0 hints.", "Practice, 0 hints."],
  ["in the book", false, "Practice, 0 hints.", "Practice, 0 hints."],
]) {
  const title = `a result says only what's known, with an earlier game ${earlier}`;
  await test(`${title}${isReloaded ? ", after a reload" : ""}`, [], async (openTab) => {
    const tab = await openTab();
    if (earlier !== "nowhere") {
      await tab.play("are");
      await tab.turnBack();
      await tab.expectStored(1);
    }
    if (earlier === "in the book") await tab.start(10);
    await tab.refuseBook(true);
    if (isReloaded) await tab.load();
    await tab.start(9);
    await tab.play("river");
    await tab.turnBack();
    await tab.expectResult(whileRefused);
    await tab.refuseBook(false);
    await tab.load();
    await tab.expectResult(afterward);
  });
}

await test("the page says when the browser won't copy the result", [], async (openTab) => {
  const tab = await openTab();
  await tab.play("are");
  await tab.turnBack();
  await tab.refuseCopy();
  await tab.click("Copy result");
  await tab.expect(`textOf("body").includes("This browser wouldn’t copy it.")`);
  await tab.expect(`textOf("body").includes("Copied.")`, false);
});
