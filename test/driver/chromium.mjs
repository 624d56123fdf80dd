// Serves the built site, and runs each test in a Chromium of its own.
import { spawn, spawnSync } from "node:child_process";
import { once } from "node:events";
import fs from "node:fs";
import http from "node:http";
import os from "node:os";
import path from "node:path";
import { Tab } from "./tab.mjs";

const chromium = [process.env.CHROME_PATH, process.env.CHROME, "chromium", "google-chrome"].find(
  (name) => name && spawnSync(name, ["--version"]).status === 0,
);
if (!chromium) {
  fs.writeFileSync(process.env.SKIP_FILE, "Chromium wasn't found.");
  process.exit(0);
}

const types = { ".html": "text/html", ".js": "text/javascript", ".svg": "image/svg+xml" };
const server = http.createServer((request, response) => {
  const name = request.url.split("?")[0].replace(/\/$/, "/index.html");
  const file = path.join(process.env.SITE, name);
  if (!fs.existsSync(file)) return response.writeHead(404).end();
  response.writeHead(200, { "content-type": types[path.extname(file)] ?? "text/plain" });
  response.end(fs.readFileSync(file));
});
await once(server.listen(0, "127.0.0.1").unref(), "listening");
const url = `http://127.0.0.1:${server.address().port}/`;

// Runs a test in a browser that has never seen the game, and gives it a way to open tabs.
export async function test(title, flags, body) {
  console.log(title);
  const profile = fs.mkdtempSync(path.join(os.tmpdir(), "troll-"));
  const browser = spawn(
    chromium,
    ["--headless", "--no-sandbox", "--remote-debugging-pipe", `--user-data-dir=${profile}`, ...flags],
    { stdio: ["ignore", "ignore", "ignore", "pipe", "pipe"] },
  );
  const awaited = new Map();
  let unread = "";
  browser.stdio[4].setEncoding("utf8").on("data", (text) => {
    const messages = (unread + text).split("\0");
    unread = messages.pop();
    for (const { id, result } of messages.map((it) => JSON.parse(it))) awaited.get(id)?.(result);
  });
  const send = (method, params, sessionId) =>
    new Promise((resolve) => {
      const id = awaited.size + 1;
      awaited.set(id, resolve);
      browser.stdio[3].write(JSON.stringify({ id, method, params, sessionId }) + "\0");
    });

  async function openTab() {
    const { targetId } = await send("Target.createTarget", { url: "about:blank" });
    const { sessionId } = await send("Target.attachToTarget", { targetId, flatten: true });
    return new Tab((method, params) => send(method, params, sessionId), url).open();
  }

  try {
    await body(openTab);
  } finally {
    send("Browser.close");
    await once(browser, "exit");
    fs.rmSync(profile, { recursive: true, force: true, maxRetries: 10 });
  }
}
