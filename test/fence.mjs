#!/usr/bin/env node
// Plays on a fence of forty railings in the built page, in Chromium. A page test has no real clock,
// and can't close a page that's busy.
import assert from "node:assert/strict";
import { spawn, spawnSync } from "node:child_process";
import { once } from "node:events";
import fs from "node:fs";
import http from "node:http";
import os from "node:os";
import { crc32 } from "node:zlib";

const chromium = process.env.CHROME_PATH ?? "chromium";
if (spawnSync(chromium, ["--version"]).error) {
  fs.writeFileSync(process.env.SKIP_FILE, "there's no Chromium");
  process.exit(0);
}

// A request for /wait is never answered.
const server = http.createServer((request, response) => {
  if (request.url === "/wait") return server.emit("waiting");
  const file = process.env.SITE + (request.url === "/" ? "/index.html" : request.url);
  response.setHeader("content-type", file.endsWith(".js") ? "text/javascript" : "text/html");
  response.end(fs.existsSync(file) ? fs.readFileSync(file) : "");
});
await once(server.listen(0, "127.0.0.1"), "listening");
const site = `http://127.0.0.1:${server.address().port}/`;

const profile = fs.mkdtempSync(`${os.tmpdir()}/fence-`);
const flags = ["--headless", "--remote-debugging-pipe", `--user-data-dir=${profile}`];
if (process.getuid() === 0) flags.push("--no-sandbox"); // Root can't have one.
const browser = spawn(chromium, flags, { stdio: ["ignore", "ignore", "ignore", "pipe", "pipe"] });

let sent = 0, unread = "";
browser.stdio[4].setEncoding("utf8").on("data", text => {
  const messages = (unread + text).split("\0");
  unread = messages.pop();
  for (const message of messages.map(JSON.parse)) browser.emit(`reply ${message.id}`, message);
});

async function send(method, params, sessionId) {
  browser.stdio[3].write(`${JSON.stringify({ id: ++sent, method, params, sessionId })}\0`);
  const [reply] = await once(browser, `reply ${sent}`);
  return reply.result;
}

// This runs in the page before its own code. Frames come only when `play` gives them.
function prepare(street) {
  localStorage.muted = "true";
  if (street) Object.assign(localStorage, { "built/01": street });

  let waiting = [], now = 0;
  window.requestAnimationFrame = callback => waiting.push(callback);
  const pause = () => scheduler.postTask(() => {});
  const key = (type, code) => game.dispatchEvent(new KeyboardEvent(type, { code, bubbles: true }));

  window.find = async (selector, text = "") => {
    for (;; await new Promise(done => setTimeout(done, 10))) {
      const found = [...document.querySelectorAll(selector)].find(it => it.textContent.includes(text));
      if (found) return found;
    }
  };

  window.play = async moves => {
    for (const [code, seconds] of moves) {
      key("keydown", code);
      for (let frame = 0; frame < Math.round(seconds * 20); frame++) {
        await pause();
        now += 50;
        for (const callback of waiting.splice(0)) callback(now);
      }
      key("keyup", code);
    }
  };
}

// Tabs share their storage just if they have the same context.
async function open(address, browserContextId, street) {
  const { targetId } = await send("Target.createTarget", { url: "about:blank", browserContextId });
  const { sessionId } = await send("Target.attachToTarget", { targetId, flatten: true });
  const source = `(${prepare})(${JSON.stringify(street)})`;
  await send("Page.enable", {}, sessionId);
  await send("Page.addScriptToEvaluateOnNewDocument", { source }, sessionId);
  await send("Page.navigate", { url: address }, sessionId);

  const run = async (code, argument) => {
    const expression = `(${code})(${JSON.stringify(argument)})`;
    const how = { expression, awaitPromise: true, returnByValue: true };
    return (await send("Runtime.evaluate", how, sessionId))?.result.value;
  };

  return { run, close: () => send("Target.closeTarget", { targetId }) };
}

const newBrowser = async () => (await send("Target.createBrowserContext")).browserContextId;

// He's left standing on the fence for that many seconds.
async function standOnFence(context, signs, seconds) {
  const pieces = Array.from({ length: 40 }, (_, i) => (
    { kind: "railing", form: "block", left: 11 + 2 * i, right: 13 + 2 * i, bottom: 0, top: 8 }
  ));
  const body = JSON.stringify({ plan: { name: "Fence", weather: "morning", pieces, signs } });
  const tab = await open(site, context, `${crc32(body)} ${body}`);
  await tab.run(async rest => {
    (await find("button", "Town")).click();
    (await find(".street", "Fence")).click();
    await find("h1", "Fence");
    await play([["ArrowRight", 1.8], ["", 1], ["ArrowUp", 0.2], ["", rest]]);
  }, seconds);
  return tab;
}

async function within5s(name, work) {
  const start = performance.now();
  const result = await work();
  const seconds = (performance.now() - start) / 1000;
  console.log(`${name} took ${seconds.toFixed(1)} s`);
  assert.ok(seconds < 5, `${name} took too long`);
  return result;
}

const shop = { x: 55, y: 28, words: "Shop" };

async function aLongRestAddsNoWait() {
  const tab = await standOnFence(await newBrowser(), [shop], 280);
  const verdict = await within5s("the finish", () => tab.run(async () => {
    await play([["ArrowUp", 2]]);
    return (await find(".verdict")).textContent;
  }));
  assert.equal(verdict, "A new time to beat: 4:43");

  const link = await within5s("Share", () => tab.run(async () => {
    (await find("button", "Share")).click();
    return (await find(".share input")).value;
  }));

  const friend = await open(site, await newBrowser());
  await friend.run(async () => { await find("h1"); });
  const hint = await within5s("the link", () => friend.run(async address => {
    location.href = address;
    return (await find(".advice p", "time to beat")).textContent;
  }, link));
  assert.match(hint, /The time to beat is 4:43\.$/);
}

async function closingDuringTheWaitKeepsTheRecord() {
  const context = await newBrowser();
  const tab = await standOnFence(context, [{ x: 10, y: 30, words: "Inn" }, shop], 90);

  // The finish removes the kept crossing, and the next square root is in checking the route. The
  // page is held up there until it's closed.
  tab.run(() => {
    const { removeItem } = Storage.prototype;
    Storage.prototype.removeItem = function (key) {
      removeItem.call(this, key);
      Math.sqrt = () => {
        const request = new XMLHttpRequest();
        request.open("GET", "/wait", false);
        request.send();
        for (;;);
      };
    };
    return play([["ArrowUp", 2]]);
  });
  await once(server, "waiting");
  await tab.close();

  const record = await (await open(site, context)).run(async () => {
    (await find("button", "Town")).click();
    return (await find(".street", "Fence")).querySelector("small").textContent;
  });
  assert.equal(record, "2 of 2 signs in 1:33");
}

const giveUp = new Promise((_, fail) => setTimeout(fail, 300_000, new Error("it took five minutes")));
for (const test of [aLongRestAddsNoWait, closingDuringTheWaitKeepsTheRecord]) {
  await Promise.race([test(), giveUp]).catch(error => {
    console.error(`${test.name} failed: ${error.message}`);
    process.exitCode = 1;
  });
}

send("Browser.close");
await once(browser, "exit");
fs.rmSync(profile, { recursive: true, force: true, maxRetries: 5 });
process.exit();
