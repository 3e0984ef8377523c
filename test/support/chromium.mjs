// Serves the built site, and drives it in Chromium, for what a page test can't see.
import { spawn } from "node:child_process";
import { once } from "node:events";
import { mkdtempSync, readFile, rmSync } from "node:fs";
import { createServer } from "node:http";
import { tmpdir } from "node:os";
import { extname, join } from "node:path";
import { setTimeout as sleep } from "node:timers/promises";

const types = { ".html": "text/html", ".css": "text/css", ".js": "text/javascript" };
const timeLimit = 120_000;

// Gives `use` a tab. Its `send` takes a DevTools command, and its `run` a function for
// the page, with that function's arguments.
export async function withTab(address, use) {
  const server = await serveSite();
  const profile = mkdtempSync(join(tmpdir(), "chromium-"));
  const chromium = spawn(
    process.env.CHROME ?? process.env.CHROME_PATH ?? "chromium",
    ["--headless", "--no-sandbox", "--remote-debugging-pipe", `--user-data-dir=${profile}`],
    { stdio: ["ignore", "ignore", "pipe", "pipe", "pipe"], timeout: timeLimit },
  );

  // Chromium's helpers outlive it for a moment, and write to the profile. They share its stderr, so
  // this waits for them too.
  chromium.stderr.resume();
  const closed = once(chromium, "close");
  const command = connect(chromium, closed);

  try {
    const { targetId } = await command("Target.createTarget", { url: "about:blank" });
    const { sessionId } = await command("Target.attachToTarget", { targetId, flatten: true });
    const send = (method, params) => command(method, params, sessionId);
    const run = async (action, ...values) => {
      const expression = `(${action})(...${JSON.stringify(values)})`;
      const params = { expression, awaitPromise: true, returnByValue: true };
      const { result, exceptionDetails } = await send("Runtime.evaluate", params);
      if (exceptionDetails) throw new Error(result.description);
      return result.value;
    };

    await send("Page.navigate", { url: `http://127.0.0.1:${server.address().port}${address}` });
    while (!(await run(() => document.getElementById("mark") !== null))) await sleep(50);
    await use({ send, run });
  } finally {
    chromium.kill();
    await closed;
    server.close();
    rmSync(profile, { recursive: true });
  }
}

async function serveSite() {
  const server = createServer((request, response) => {
    const { pathname } = new URL(request.url, "http://127.0.0.1");
    const file = join(process.env.SITE, pathname === "/" ? "index.html" : pathname);
    readFile(file, (error, body) => {
      response.writeHead(error ? 404 : 200, { "content-type": types[extname(file)] ?? "" });
      response.end(body);
    });
  });
  await once(server.listen(0, "127.0.0.1"), "listening");
  return server;
}

// Each message on the pipes is JSON, followed by a zero byte.
function connect(chromium, closed) {
  const waiting = [];
  let unread = "";
  chromium.stdio[4].setEncoding("utf8").on("data", (text) => {
    const messages = (unread + text).split("\0");
    unread = messages.pop();
    for (const message of messages.map((it) => JSON.parse(it))) waiting[message.id]?.(message);
  });

  const gone = closed.then(() => ({ error: { message: "Chromium closed, or ran out of time" } }));
  return async (method, params, sessionId) => {
    const id = waiting.length;
    const reply = new Promise((resolve) => waiting.push(resolve));
    chromium.stdio[3].write(`${JSON.stringify({ id, method, params, sessionId })}\0`);
    const { result, error } = await Promise.race([reply, gone]);
    if (error) throw new Error(`${method}: ${error.message}`);
    return result;
  };
}
