// Serves the built site to Chromium, for the settings that a page test can't turn on.
import { spawn } from "node:child_process";
import { once } from "node:events";
import { mkdtemp, readFile, rm } from "node:fs/promises";
import { createServer } from "node:http";
import { tmpdir } from "node:os";
import { extname, join } from "node:path";

const types = { ".html": "text/html", ".css": "text/css", ".js": "text/javascript" };

async function serveFile(request, response) {
  const path = new URL(request.url, "http://127.0.0.1").pathname.replace(/\/$/, "/index.html");
  const body = await readFile(join(process.env.SITE, path)).catch(() => null);
  response.writeHead(body ? 200 : 404, { "content-type": types[extname(path)] ?? "text/plain" });
  response.end(body);
}

// Gives a function that sends a DevTools command, and waits for its answer.
function connect(chromium) {
  const waiting = new Map();
  let lastId = 0;
  let unread = "";
  chromium.stdio[4].setEncoding("utf8").on("data", text => {
    const messages = (unread + text).split("\0");
    unread = messages.pop();
    for (const message of messages.map(one => JSON.parse(one))) waiting.get(message.id)?.(message);
  });

  return (method, params = {}, sessionId) => new Promise((resolve, reject) => {
    waiting.set(++lastId, ({ result, error }) => error ? reject(Error(error.message)) : resolve(result));
    chromium.stdio[3].write(JSON.stringify({ id: lastId, method, params, sessionId }) + "\0");
  });
}

async function openTab(sendToBrowser, origin) {
  const { targetId } = await sendToBrowser("Target.createTarget", { url: "about:blank", newWindow: true });
  const { sessionId } = await sendToBrowser("Target.attachToTarget", { targetId, flatten: true });
  const send = (method, params) => sendToBrowser(method, params, sessionId);

  // Runs a function in the page.
  async function run(code, ...values) {
    const expression = `(${code})(...${JSON.stringify(values)})`;
    const answer = await send("Runtime.evaluate", { expression, awaitPromise: true, returnByValue: true });
    if (answer.exceptionDetails) throw Error(answer.exceptionDetails.exception.description);
    return answer.result.value;
  }

  // Waits for the page to be drawn, and for its colors to stop changing.
  const settle = () => run(async () => {
    do await new Promise(requestAnimationFrame); while (!document.querySelector("aside"));
    await new Promise(requestAnimationFrame);
    const ending = document.getAnimations().filter(animation => animation.effect.getTiming().iterations < Infinity);
    await Promise.allSettled(ending.map(animation => animation.finished));
  });

  async function visit(query) {
    await send("Page.navigate", { url: `${origin}/?${query}` });
    await settle();
  }

  // Presses the first of the notebook's buttons that shows this text.
  async function press(text) {
    await run(text => {
      const buttons = [...document.querySelectorAll("aside button:enabled, dialog button")];
      buttons.find(button => button.textContent.includes(text)).click();
    }, text);
    await settle();
  }

  await send("Emulation.setDeviceMetricsOverride", { width: 900, height: 900, deviceScaleFactor: 2, mobile: false });
  return { send, run, settle, visit, press };
}

// Calls `use` with a function that opens a tab, in a browser that has nothing stored.
export async function withChromium(use) {
  const server = createServer(serveFile).listen(0, "127.0.0.1");
  await once(server, "listening");
  const profile = await mkdtemp(join(tmpdir(), "moons-"));
  const flags = ["--headless", "--remote-debugging-pipe", `--user-data-dir=${profile}`];

  // Chromium's sandbox can't start as root.
  if (process.getuid() === 0) flags.push("--no-sandbox");
  const chromium = spawn(process.env.CHROME_PATH ?? "chromium", flags, {
    stdio: ["ignore", "ignore", "ignore", "pipe", "pipe"],
    timeout: 300_000,
  });

  const [send, exited] = [connect(chromium), once(chromium, "exit")];
  try {
    const origin = `http://127.0.0.1:${server.address().port}`;
    await Promise.race([
      use(() => openTab(send, origin)),
      exited.then(() => Promise.reject(Error("Chromium stopped early"))),
    ]);
  } finally {
    send("Browser.close");
    await exited;
    server.close();
    await rm(profile, { recursive: true, force: true, maxRetries: 5 });
  }
}
