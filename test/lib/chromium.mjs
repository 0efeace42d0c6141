// Opens the built site in Chromium, for the few things that a page test can't make a browser do.
import { spawn, spawnSync } from "node:child_process";
import { once } from "node:events";
import fs from "node:fs";
import http from "node:http";
import os from "node:os";
import path from "node:path";
import { setTimeout as sleep } from "node:timers/promises";

const contentTypes = {
  ".css": "text/css",
  ".html": "text/html",
  ".js": "text/javascript",
  ".svg": "image/svg+xml",
};

async function serveSite() {
  const server = http.createServer((request, response) => {
    const { pathname } = new URL(request.url, "http://127.0.0.1");
    const file = path.join(process.env.SITE, pathname === "/" ? "index.html" : pathname);
    if (!fs.existsSync(file)) return response.writeHead(404).end();
    response.setHeader("Content-Type", contentTypes[path.extname(file)] ?? "text/plain");
    response.end(fs.readFileSync(file));
  });

  await once(server.listen(0, "127.0.0.1"), "listening");
  return server;
}

// Returns a function that sends one DevTools command down Chromium's pipe, and awaits its answer.
function connect(chromium) {
  const callers = new Map();
  let lastId = 0, unread = "";
  chromium.stdio[4].setEncoding("utf8").on("data", text => {
    const messages = (unread + text).split("\0");
    unread = messages.pop();
    for (const { id, result, error } of messages.map(message => JSON.parse(message))) {
      if (error) callers.get(id)?.reject(new Error(error.message));
      else callers.get(id)?.resolve(result);
    }
  });

  chromium.on("exit", () => {
    for (const caller of callers.values()) caller.reject(new Error("Chromium has gone."));
  });

  return (method, params, sessionId) => new Promise((resolve, reject) => {
    callers.set(++lastId, { resolve, reject });
    chromium.stdio[3].write(JSON.stringify({ id: lastId, method, params, sessionId }) + "\0");
  });
}

async function openTab(send, origin) {
  const { targetId } = await send("Target.createTarget", { url: "about:blank" });
  const { sessionId } = await send("Target.attachToTarget", { targetId, flatten: true });

  // Runs a function in the page, and gives its result.
  async function run(code, ...values) {
    const expression = `(${code})(...${JSON.stringify(values)})`;
    const params = { expression, awaitPromise: true, returnByValue: true };
    const { result, exceptionDetails } = await send("Runtime.evaluate", params, sessionId);
    if (exceptionDetails) throw new Error(result.description);
    return result.value;
  }

  async function waitForFrames() {
    for (let frame = 0; frame < 3; frame++) await run(() => new Promise(requestAnimationFrame));
  }

  return {
    origin,
    run,
    waitForFrames,

    async visit(address) {
      await send("Page.navigate", { url: origin + address }, sessionId);
      while (!await run(() => document.querySelector(".stage") !== null)) await waitForFrames();
      await waitForFrames();
    },

    // Goes back to another document. Until that's showing, there may be no page to ask.
    async back() {
      const { currentIndex, entries } = await send("Page.getNavigationHistory", {}, sessionId);
      const { id, url } = entries[currentIndex - 1];
      await send("Page.navigateToHistoryEntry", { entryId: id }, sessionId);
      for (let tries = 0; tries < 300; tries++) {
        await sleep(100);
        if (await run(() => location.href).catch(() => "") === url) return waitForFrames();
      }

      throw new Error(`Back didn't reach ${url}.`);
    },

    // Presses the first button whose label starts this way.
    async click(label) {
      await run(label => {
        const buttons = [...document.querySelectorAll("button")];
        buttons.find(button => (button.ariaLabel ?? button.textContent).startsWith(label)).click();
      }, label);
      await waitForFrames();
    },

    // Clicks with the mouse. `clickCount` is how many clicks in a row the system has counted.
    async clickAt({ x, y }, clickCount) {
      for (const type of ["mousePressed", "mouseReleased"]) {
        await send("Input.dispatchMouseEvent", { type, x, y, button: "left", clickCount }, sessionId);
      }

      await waitForFrames();
    },
  };
}

// Gives `steps` a tab, and tidies up however they end. Motion is reduced, so the picture is still.
export async function withTab(steps) {
  const program = ["chromium", "chromium-browser", "google-chrome"]
    .find(name => !spawnSync(name, ["--version"]).error);
  if (!program) return fs.writeFileSync(process.env.SKIP_FILE, "There's no Chromium on PATH.");

  const server = await serveSite();
  const profile = fs.mkdtempSync(path.join(os.tmpdir(), "drop-"));
  const flags = [
    "--headless",
    "--remote-debugging-pipe",
    "--force-prefers-reduced-motion",
    `--user-data-dir=${profile}`,
    ...(process.env.STET_NO_BROWSER_SANDBOX === "1" ? ["--no-sandbox"] : []),
  ];

  const stdio = ["ignore", "ignore", "ignore", "pipe", "pipe"];
  const chromium = spawn(program, flags, { stdio, timeout: 300_000 });
  const exited = once(chromium, "exit");
  try {
    await steps(await openTab(connect(chromium), `http://127.0.0.1:${server.address().port}`));
  } finally {
    chromium.kill();
    await exited;
    server.close();

    // Chromium's helpers may still be saving. Unlike rmSync, this looks for new files at each retry.
    await fs.promises.rm(profile, { recursive: true, force: true, maxRetries: 10 });
  }
}
