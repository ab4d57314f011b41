// Opens the built site in Chromium, for the checks that need its pixels. A page test can only read
// a canvas's. This speaks the DevTools protocol over a pipe, so there's nothing to install.
import { spawn } from "node:child_process";
import { once } from "node:events";
import { mkdtemp, readFile, rm } from "node:fs/promises";
import { createServer } from "node:http";
import { tmpdir } from "node:os";
import { extname, join } from "node:path";
import { setTimeout as sleep } from "node:timers/promises";

const types = { ".html": "text/html", ".js": "text/javascript", ".svg": "image/svg+xml" };

// Calls `use` with a page whose clock has stopped at `time`, in UTC.
export async function withPage(address, time, use) {
  const server = await serve(process.env.SITE);
  const profile = await mkdtemp(join(tmpdir(), "looks-"));
  const flags = ["--headless", "--remote-debugging-pipe", "--disable-background-networking"];
  if (process.env.STET_NO_BROWSER_SANDBOX) flags.push("--no-sandbox");
  const chromium = spawn(
    process.env.CHROME_PATH ?? "chromium",
    [...flags, `--user-data-dir=${profile}`],
    { stdio: ["ignore", "ignore", "ignore", "pipe", "pipe"], timeout: 300_000 },
  );
  const exited = once(chromium, "exit");
  try {
    const page = await openPage(connect(chromium));
    await page.send("Page.enable");
    await page.send("Emulation.setTimezoneOverride", { timezoneId: "UTC" });
    await page.send("Emulation.setDeviceMetricsOverride", {
      width: 1280, height: 1100, deviceScaleFactor: 1, mobile: false,
    });
    await page.send("Page.addScriptToEvaluateOnNewDocument", {
      source: `Date.now = () => Date.parse("2027-03-01T${time}Z")`,
    });
    await page.send("Page.navigate", { url: `http://127.0.0.1:${server.address().port}${address}` });
    await use(page);
  } finally {
    chromium.kill();
    await exited;
    server.close();
    await rm(profile, { recursive: true, force: true, maxRetries: 10 });
  }
}

async function serve(site) {
  const server = createServer(async (request, response) => {
    const path = join(site, join("/", request.url === "/" ? "index.html" : request.url));
    const body = await readFile(path).catch(() => undefined);
    response.writeHead(body ? 200 : 404, { "content-type": types[extname(path)] ?? "text/plain" });
    response.end(body);
  });
  await once(server.listen(0, "127.0.0.1"), "listening");
  return server;
}

// Returns a function that sends one command, and waits for its answer.
function connect(chromium) {
  const waiting = [];
  let unread = "";
  chromium.stdio[4].setEncoding("utf8").on("data", (chunk) => {
    const messages = (unread + chunk).split("\0");
    unread = messages.pop();
    for (const { id, result, error } of messages.map((message) => JSON.parse(message))) {
      if (error) waiting[id].reject(new Error(error.message));
      else waiting[id]?.resolve(result);
    }
  });
  chromium.on("exit", () => waiting.forEach(({ reject }) => reject(new Error("Chromium stopped"))));
  return (method, params, sessionId) => new Promise((resolve, reject) => {
    const id = waiting.push({ resolve, reject }) - 1;
    chromium.stdio[3].write(`${JSON.stringify({ id, method, params, sessionId })}\0`);
  });
}

async function openPage(command) {
  const { targetId } = await command("Target.createTarget", { url: "about:blank" });
  const { sessionId } = await command("Target.attachToTarget", { targetId, flatten: true });
  const send = (method, params) => command(method, params, sessionId);

  // Runs a function in the page, where it can use nothing from here but its arguments.
  async function run(work, ...values) {
    const { result, exceptionDetails } = await send("Runtime.evaluate", {
      expression: `(${work})(...${JSON.stringify(values)})`, awaitPromise: true, returnByValue: true,
    });
    if (exceptionDetails) throw new Error(exceptionDetails.exception.description);
    return result.value;
  }

  async function until(condition, ...values) {
    for (let tries = 0; !(await run(condition, ...values)); tries++) {
      if (tries === 1200) throw new Error(`This never came true: ${condition} ${values}`);
      await sleep(50);
    }
  }

  async function click(label) {
    await until((label) => {
      const buttons = [...document.querySelectorAll("button, [role=tab]")];
      const button = buttons.find((button) => button.textContent.trim() === label);
      button?.click();
      return Boolean(button);
    }, label);
    await run(() => new Promise(requestAnimationFrame));
  }

  return { send, run, until, click };
}
