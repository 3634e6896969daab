// Serves the built site, and drives Chromium through its DevTools pipe. Stet's own page tests can't
// force colors or read the screen's pixels.
import { spawn } from "node:child_process";
import { once } from "node:events";
import { mkdtempSync, readFileSync, rmSync } from "node:fs";
import { createServer } from "node:http";
import { tmpdir } from "node:os";
import { extname, join } from "node:path";

const types = { ".html": "text/html", ".js": "text/javascript", ".css": "text/css", ".svg": "image/svg+xml" };

function serve(request, response) {
  const path = new URL(request.url, "http://site").pathname.replace(/\/$/, "/index.html");
  try {
    const body = readFileSync(join(process.env.SITE, path));
    response.writeHead(200, { "content-type": types[extname(path)] ?? "text/plain" }).end(body);
  } catch {
    response.writeHead(404).end();
  }
}

// Calls `work` with a function that opens the page in a fresh browser, and then tidies up.
export async function withChromium(work) {
  const server = createServer(serve).listen(0, "127.0.0.1");
  await once(server, "listening");
  const profile = mkdtempSync(join(tmpdir(), "cardigan-"));
  const flags = ["--headless", "--remote-debugging-pipe", `--user-data-dir=${profile}`];
  if (process.env.STET_NO_BROWSER_SANDBOX) flags.push("--no-sandbox");
  const stdio = ["ignore", "ignore", "ignore", "pipe", "pipe"];
  const chromium = spawn(process.env.CHROME_PATH ?? "chromium", flags, { stdio });

  const waiting = new Map();
  let sent = 0, unread = "";
  chromium.stdio[4].setEncoding("utf8").on("data", text => {
    const messages = (unread + text).split("\0");
    unread = messages.pop();
    for (const message of messages.map(one => JSON.parse(one))) waiting.get(message.id)?.(message);
  });

  const send = (method, params = {}, sessionId) => new Promise((resolve, reject) => {
    waiting.set(++sent, ({ result, error }) => error ? reject(Error(`${method}: ${error.message}`)) : resolve(result));
    chromium.stdio[3].write(JSON.stringify({ id: sent, method, params, sessionId }) + "\0");
  });

  try {
    await work(media => openTab(send, `http://127.0.0.1:${server.address().port}/`, media));
  } finally {
    send("Browser.close");
    await once(chromium, "exit");
    server.close();
    rmSync(profile, { recursive: true, force: true, maxRetries: 5 });
  }
}

// `media` has the media features to emulate. The window is tall enough for the whole page.
async function openTab(sendToBrowser, url, media) {
  const { browserContextId } = await sendToBrowser("Target.createBrowserContext");
  const { targetId } = await sendToBrowser("Target.createTarget", { url: "about:blank", browserContextId });
  const { sessionId } = await sendToBrowser("Target.attachToTarget", { targetId, flatten: true });
  const send = (method, params) => sendToBrowser(method, params, sessionId);

  // Calls a function in the page, where it can't see this script's names.
  async function run(code, ...args) {
    const expression = `(${code})(...${JSON.stringify(args)})`;
    const reply = await send("Runtime.evaluate", { expression, awaitPromise: true, returnByValue: true });
    if (reply.exceptionDetails) throw Error(reply.exceptionDetails.exception.description);
    return reply.result.value;
  }

  const features = Object.entries(media).map(([name, value]) => ({ name, value }));
  await send("Emulation.setEmulatedMedia", { features });
  await send("Emulation.setDeviceMetricsOverride", { width: 1280, height: 1100, deviceScaleFactor: 1, mobile: false });
  await send("Page.navigate", { url });
  await run(async () => {
    while (!document.querySelector(".board")) await new Promise(resolve => setTimeout(resolve, 10));
  });

  return {
    run,
    clickAll: labels => run(clickAll, labels),
    screenshot: async () => (await send("Page.captureScreenshot", { optimizeForSpeed: true })).data,
  };
}

// Clicks the buttons that have these names, and lets the page come to rest.
async function clickAll(labels) {
  for (const label of labels) {
    const button = [...document.querySelectorAll("button")].find(one => (one.ariaLabel ?? one.textContent.trim()) === label);
    if (!button) throw Error(`no button is named ${label}`);
    button.click();
    await new Promise(resolve => setTimeout(resolve));
  }

  await new Promise(requestAnimationFrame);
  for (const animation of document.getAnimations()) animation.cancel();
}
