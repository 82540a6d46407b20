// Opens the built site in Chromium, for what a page test can't see: real time, and where each
// letter is on the screen.
import { spawn } from "node:child_process";
import fs from "node:fs";
import http from "node:http";
import os from "node:os";
import path from "node:path";

const types = { ".html": "text/html", ".js": "text/javascript", ".css": "text/css" };

export const card = (name) => `.card-place[data-book='${name}']`;

// Runs `steps` on a tab. It gives up if they take over `seconds`, since a frozen page never answers.
export async function withTab(seconds, steps) {
  const server = http.createServer(serve);
  await new Promise((done) => server.listen(0, "127.0.0.1", done));
  const profile = fs.mkdtempSync(path.join(os.tmpdir(), "stemma-"));
  const flags = ["--headless", "--remote-debugging-pipe", "--window-size=1600,1000", `--user-data-dir=${profile}`];

  // Chromium's own sandbox won't run as root.
  if (process.getuid() === 0) flags.push("--no-sandbox");
  const chromium = spawn(process.env.CHROME_PATH ?? "chromium", flags, {
    stdio: ["ignore", "ignore", "ignore", "pipe", "pipe"],
  });
  const ended = new Promise((done) => chromium.on("close", done));
  const frozen = new Promise((_, fail) => setTimeout(fail, seconds * 1000, new Error("The page froze.")).unref());
  try {
    const site = `http://127.0.0.1:${server.address().port}`;
    return await Promise.race([openTab(connect(chromium), site).then(steps), frozen]);
  } finally {
    chromium.kill();
    server.close().closeAllConnections();
    await ended;
    await fs.promises.rm(profile, { recursive: true, force: true, maxRetries: 10 });
  }
}

// Any other address gets an empty page, from which a project can be stored.
function serve(request, response) {
  const file = path.join(process.env.SITE, request.url === "/" ? "index.html" : request.url);
  response.setHeader("content-type", types[path.extname(file)] ?? "text/html");
  response.end(fs.existsSync(file) ? fs.readFileSync(file) : "");
}

// Returns a function that sends a command of the DevTools protocol, and waits for its answer.
function connect(chromium) {
  const waiting = [];
  let unread = "";
  chromium.stdio[4].setEncoding("utf8").on("data", (text) => {
    const messages = (unread + text).split("\0");
    unread = messages.pop();
    for (const message of messages.map((it) => JSON.parse(it))) waiting[message.id]?.(message);
  });

  return (method, params, sessionId) => new Promise((done, fail) => {
    const id = waiting.push(({ result, error }) => (error ? fail(new Error(error.message)) : done(result))) - 1;
    chromium.stdio[3].write(`${JSON.stringify({ id, method, params, sessionId })}\0`);
  });
}

async function openTab(command, site) {
  const { targetId } = await command("Target.createTarget", { url: "about:blank" });
  const { sessionId } = await command("Target.attachToTarget", { targetId, flatten: true });
  const send = (method, params) => command(method, params, sessionId);
  await send("Performance.enable");
  await command("Browser.setDownloadBehavior", { behavior: "deny" });

  // Calls a function in the page.
  async function run(action, ...values) {
    const expression = `(${action})(...${JSON.stringify(values)})`;
    const answer = await send("Runtime.evaluate", { expression, awaitPromise: true, returnByValue: true });
    if (answer.exceptionDetails) throw new Error(answer.exceptionDetails.exception.description);
    return answer.result.value;
  }

  const drawn = () => run(() => new Promise((done) => requestAnimationFrame(() => setTimeout(done))));
  let pointer = { x: 0, y: 0, buttons: 0 };
  async function mouse(type, change) {
    pointer = { ...pointer, ...change };
    await send("Input.dispatchMouseEvent", { type, ...pointer, button: "left", clickCount: 1 });
    await drawn();
  }

  // Where the first match is that has this text, once it has stopped gliding.
  const middleOf = (selector, text) => run(async (selector, text) => {
    await Promise.allSettled(document.getAnimations().map((it) => it.finished));
    const found = [...document.querySelectorAll(selector)].find((it) => it.textContent.includes(text));
    if (!found) throw new Error(`Nothing matches ${selector} ${text}`);
    found.scrollIntoView({ block: "nearest", behavior: "instant" });
    const box = found.getBoundingClientRect();
    return { x: box.x + box.width / 2, y: box.y + box.height / 2 };
  }, selector, text);

  const tab = {
    run,
    texts: (selector) => run((it) => [...document.querySelectorAll(it)].map((found) => found.textContent), selector),
    hover: async (selector, text = "") => mouse("mouseMoved", await middleOf(selector, text)),
    press: () => mouse("mousePressed", { buttons: 1 }),
    release: () => mouse("mouseReleased", { buttons: 0 }),
    async click(selector, text = "") {
      await tab.hover(selector, text);
      await tab.press();
      await tab.release();
    },
    async carry(book, over) {
      await tab.hover(card(book));
      await tab.press();
      await tab.hover(card(over));
    },
    async type(selector, text) {
      await run((it) => document.querySelector(it).select(), selector);
      await send("Input.insertText", { text });
      await drawn();
    },
    async open(project) {
      await send("Page.navigate", { url: `${site}/empty` });
      await run((text) => localStorage.setItem("project", text), JSON.stringify(project));
      await send("Page.navigate", { url: site });
      while ((await tab.texts("#changes")).length === 0) await drawn();
      await drawn();
    },

    // The seconds that the page's thread has worked, which other programs don't add to. Opening a
    // project may start another thread.
    async clock() {
      const { metrics } = await send("Performance.getMetrics");
      return metrics.find((it) => it.name === "ThreadTime").value;
    },
  };
  return tab;
}
