// The built server and a Chromium tab, for what a scene can't see: paper, and where a letter of
// text is on the screen.
import { spawn } from "node:child_process";
import { randomUUID } from "node:crypto";
import { once } from "node:events";
import { mkdtempSync, rmSync, writeFileSync } from "node:fs";
import { rm } from "node:fs/promises";
import { tmpdir } from "node:os";
import { join } from "node:path";
import { setTimeout as sleep } from "node:timers/promises";

const { PROGRAM, URL: site, SKIP_FILE } = process.env;
const password = "a long password";

async function until(what, check) {
  for (const giveUp = Date.now() + 60_000; Date.now() < giveUp; await sleep(50)) {
    const found = await check();
    if (found) return found;
  }

  throw new Error(`gave up waiting for ${what}`);
}

class Member {
  cookies = [];

  async call(name, args = {}) {
    const reply = await fetch(`${site}/_calls/${name}`, {
      method: "POST",
      headers: {
        "content-type": "application/json",
        "idempotency-key": randomUUID(),
        cookie: this.cookies.join("; "),
      },
      body: JSON.stringify(args),
    });
    if (!reply.ok) throw new Error(`${name}: ${reply.status} ${await reply.text()}`);
    this.cookies.push(...reply.headers.getSetCookie().map((it) => it.split(";")[0]));
    return reply.json();
  }

  // Returns the ballot's number. The usual plan gives four figures.
  async openBallot(change = (plan) => {}) {
    const id = await this.call("drafts/start");
    const was = await this.call("drafts/one", { id });
    const now = structuredClone(was);
    change(now);
    await this.call("drafts/save", { id, change: { was, now } });
    return this.call("opening/open", { id, seen: now, deadline: null });
  }

  // Their figures' numbers, by how far the o overshoots. So the twins are side by side.
  async flattestFirst(number, sheet = "both") {
    const faces = new Map(await this.call("voting/figures", { number })).get(sheet);
    const depths = faces.map(({ glyphs, scale }) => {
      const heights = glyphs.find((it) => it.letter === "o").path.match(/(?<=,)-?\d+/g);
      return Math.max(...heights) / scale;
    });
    return faces.map((_, i) => i + 1).sort((a, b) => depths[a - 1] - depths[b - 1]);
  }

  vote(number, sheet = "both", ranking = [1, 2, 3, 4]) {
    return this.call("voting/cast", { number, ranking, replaces: [], sheet });
  }
}

async function signIn(email) {
  const member = new Member();
  await member.call("account/sign_in", { email, password });
  return member;
}

// Speaks Chromium's DevTools protocol, in which a zero byte ends each message.
function connect(chromium) {
  const waiting = new Map();
  let unread = "", lastId = 0;
  chromium.stdio[4].setEncoding("utf8").on("data", (text) => {
    const messages = (unread + text).split("\0");
    unread = messages.pop();
    for (const message of messages.map((it) => JSON.parse(it))) waiting.get(message.id)?.(message);
  });

  return async (method, params = {}, sessionId) => {
    const id = ++lastId;
    chromium.stdio[3].write(`${JSON.stringify({ id, method, params, sessionId })}\0`);
    const { result, error } = await new Promise((resolve) => waiting.set(id, resolve));
    if (error) throw new Error(`${method}: ${error.message}`);
    return result;
  };
}

async function openTab(browser, member) {
  const { targetId } = await browser("Target.createTarget", { url: "about:blank" });
  const { sessionId } = await browser("Target.attachToTarget", { targetId, flatten: true });
  const send = (method, params) => browser(method, params, sessionId);
  for (const [name, value] of member.cookies.map((it) => it.split("="))) {
    await send("Network.setCookie", { name, value, url: site });
  }

  // Calls a function inside the page.
  async function run(code, ...args) {
    const expression = `(${code})(...${JSON.stringify(args)})`;
    const answer = await send("Runtime.evaluate", { expression, returnByValue: true });
    if (answer.exceptionDetails) throw new Error(answer.exceptionDetails.exception.description);
    return answer.result.value;
  }

  const waitFor = (selector) =>
    until(selector, () => run((it) => !window.isLeft && !!document.querySelector(it), selector));

  return {
    send,
    run,
    waitFor,
    click: (selector) => run((it) => document.querySelector(it).click(), selector),
    // Waits for a button that has this label, and presses it.
    press: (label) =>
      until(label, () =>
        run((text) => {
          const button = [...document.querySelectorAll("button")].find((it) => it.textContent === text);
          button?.click();
          return !!button;
        }, label),
      ),
    async visit(address, selector) {
      await run(() => (window.isLeft = true));
      await send("Page.navigate", { url: site + address });
      await waitFor(selector);
    },
  };
}

// Runs a scene on a new server. It's skipped if there's no Chromium.
export async function play(scene) {
  // play.sh starts beside this, and takes a second or two. On a busy machine it can fail as it
  // removes its Chromium's profile, so it goes first.
  await sleep(10_000);

  const folder = mkdtempSync(join(tmpdir(), "foundry-"));
  const flags = [
    "--headless",
    "--no-sandbox",
    "--disable-background-networking",
    "--remote-debugging-pipe",
    "--window-size=1280,900",
    `--user-data-dir=${folder}/profile`,
  ];
  const chromium = spawn("chromium", flags, {
    stdio: ["ignore", "ignore", "ignore", "pipe", "pipe"],
    timeout: 300_000,
  });
  if (!chromium.pid) {
    writeFileSync(SKIP_FILE, "this needs Chromium");
    rmSync(folder, { recursive: true });
    process.exit(0);
  }

  const settings = { ADMIN_EMAIL: "admin@example.com", ADMIN_PASSWORD: password, SMTP: "log" };
  const server = spawn(PROGRAM, {
    cwd: folder,
    env: { ...process.env, ...settings },
    timeout: 300_000,
  });
  const ended = [once(server, "close"), once(chromium, "close")];
  const browser = connect(chromium);
  let log = "";
  for (const stream of [server.stdout, server.stderr]) stream.on("data", (text) => (log += text));

  try {
    await until("the server", () => /^ready /m.test(log));
    const admin = await signIn("admin@example.com");

    async function joined(name) {
      const [email, since] = [`${name}@example.com`, log.length];
      await admin.call("people/invite", { name, email, role: "member" });
      const [, code] = await until("a link", () => log.slice(since).match(/reset#(\w+)"/));
      await new Member().call("reset/set_password", { code, password });
      return signIn(email);
    }

    await scene({ admin, joined, tab: await openTab(browser, admin) });
  } finally {
    server.kill();
    browser("Browser.close");
    await Promise.all(ended);
    await rm(folder, { recursive: true, maxRetries: 10 });
  }
}
