// Runs the table page's script, as the built server sends it, in a stand-in for a browser. The
// requests and the event stream are real, and the document and the script's timers are fakes.
import assert from "node:assert/strict";
import { spawn } from "node:child_process";
import { once } from "node:events";
import { setTimeout as sleep } from "node:timers/promises";
import vm from "node:vm";

const site = process.env.URL;
const admin = { name: "root", password: "a long password" };
let server, token;

async function startServer() {
  const env = {
    ...process.env,
    ADMIN_NAME: admin.name,
    ADMIN_PASSWORD: admin.password,
    SMTP: "log",
    MAIL_FROM: "scores@example.com",
  };
  server = spawn(process.env.PROGRAM, { env, stdio: ["ignore", "pipe", "inherit"] });
  await once(server.stdout, "data");
}

async function killServer() {
  server.kill("SIGKILL");
  await once(server, "exit");
}

async function call(method, path, body) {
  const headers = { "content-type": "application/json", connection: "close" };
  if (token) headers.authorization = `Bearer ${token}`;
  const response = await fetch(site + path, { method, headers, body: JSON.stringify(body) });
  assert.ok(response.ok, `${method} ${path} got ${response.status}`);
  return response.status === 204 ? null : response.json();
}

async function until(what, isTrue) {
  for (let tries = 0; !isTrue(); tries++) {
    assert.ok(tries < 2000, `gave up waiting until ${what}`);
    await sleep(10);
  }
}

const mainOf = (html) => html.match(/<main[ >].*<\/main>/s)?.[0];

// Whether a selector, which is "main" or an id, finds this <main>.
const selects = (selector, main) =>
  selector === "main" || main.startsWith(`<main id="${selector.replace(/^#/, "")}">`);

// A page whose only element is its <main>. Each of `nextFetches` replaces one of its requests.
class Tab {
  timers = [];
  streams = [];
  nextFetches = [];

  async open(path) {
    this.url = new URL(path, site);
    const page = await fetch(this.url);
    const html = await page.text();
    this.main = this.element(mainOf(html));

    const policy = page.headers.get("content-security-policy") ?? "";
    for (const kind of ["script-src", "connect-src"]) {
      const rule = policy.match(`${kind}[^;]*`) ?? policy.match("default-src[^;]*");
      assert.match(rule?.[0] ?? "'self'", /'self'/, `the page's policy has to allow ${kind}`);
    }

    const script = await fetch(new URL(html.match(/<script src="(.*?)"/)[1], this.url));
    assert.match(script.headers.get("content-type"), /javascript/);
    vm.runInNewContext(await script.text(), this.globals());
  }

  element(html) {
    return { html, textContent: html, replaceWith: (other) => (this.main = other) };
  }

  globals() {
    const tab = this;
    return {
      location: this.url,
      document: { querySelector: (name) => (selects(name, this.main.html) ? this.main : null) },
      setTimeout: (action) => this.timers.push(action),
      fetch: (path, options) => (this.nextFetches.shift() ?? fetch)(new URL(path, this.url), options),
      DOMParser: class {
        parseFromString(html) {
          const main = mainOf(html);
          return { querySelector: (name) => (main && selects(name, main) ? tab.element(main) : null) };
        }
      },
      EventSource: class extends EventStream {
        constructor(path) {
          super(new URL(path, tab.url));
          tab.streams.push(this);
        }
      },
    };
  }

  runTimers() {
    for (const action of this.timers.splice(0)) action();
  }

  shows(text) {
    return this.main?.textContent.includes(text);
  }

  untilShows(text) {
    return until(`the page shows ${text}`, () => this.shows(text));
  }
}

// Like a browser's EventSource, this reconnects after a dropped connection, and not after a refusal.
class EventStream extends EventTarget {
  static CLOSED = 2;
  readyState = 0;

  constructor(url) {
    super();
    this.url = url;
    this.run();
  }

  async run() {
    while (this.readyState !== EventStream.CLOSED) {
      try {
        const response = await fetch(this.url);
        if (response.ok) await this.read(response.body);
        else this.readyState = EventStream.CLOSED;
      } catch {
        // The connection was dropped.
      }
      this.onerror?.();
      await sleep(50);
    }
  }

  async read(body) {
    let unread = "";
    for await (const chunk of body.pipeThrough(new TextDecoderStream())) {
      const events = (unread + chunk).split("\n\n");
      unread = events.pop();
      for (const event of events) {
        // A browser ignores an event that has no data line.
        if (this.readyState === EventStream.CLOSED || !/^data/m.test(event)) continue;
        this.dispatchEvent(new Event(event.match(/^event: ?(.*)$/m)?.[1] ?? "message"));
      }
    }
  }

  refuse() {
    this.readyState = EventStream.CLOSED;
    this.onerror();
  }
}

// Opens a new tournament's page. After `win(runs)`, the Lions' rate is runs / 20.
async function watchNewCup() {
  const teams = ["Lions", "Owls"].map((name) => ({ name, captain: `${name}@example.com` }));
  const { id } = await call("POST", "/tournaments", { name: "Cup", overs: 20, qualifiers: 1, teams });
  const path = `/tournaments/${id}`;
  const win = (runs) =>
    call("PUT", `${path}/matches/1/result`, {
      first: { team: "Lions", runs: 160, overs: "20" },
      second: { team: "Owls", runs: 160 - runs, overs: "20" },
    });

  const tab = new Tab();
  await tab.open(`${path}/table`);
  const served = tab.main;
  await until("the stream's first event is handled", () => tab.main !== served);
  return { tab, path, win };
}

const tests = {
  async "it shows a result, its correction and its withdrawal"({ tab, path, win }) {
    await win(10);
    await tab.untilShows("+0.500");
    await win(20);
    await tab.untilShows("+1.000");
    await call("DELETE", `${path}/matches/1/result`);
    await tab.untilShows("After 0 of 1");
  },

  async "it gains a line at the innings break, and loses it with the result"({ tab, path, win }) {
    await call("PUT", `${path}/matches/1/innings`, { first: { team: "Lions", runs: 160, overs: "20" } });
    await tab.untilShows("Match 1: Lions 160 (20.0 overs). Owls need 161 to win.");
    await win(10);
    await tab.untilShows("+0.500");
    assert.ok(!tab.shows("to win"));
  },

  async "a slow reply doesn't replace a newer one"({ tab, win }) {
    let release;
    tab.nextFetches.push(async (url) => {
      const text = await (await fetch(url)).text();
      await new Promise((resolve) => (release = resolve));
      return { ok: true, status: 200, text: async () => text };
    });
    await win(10);
    await until("the first reply is held", () => release);
    await win(20);
    await tab.untilShows("+1.000");
    release();
    await sleep(0);
    assert.ok(tab.shows("+1.000"));
  },

  // Any of these may come from a proxy or a Wi-Fi login, whatever the status.
  async "it keeps the table through any reply that isn't the server's, and tries again"({ tab, win }) {
    const bodies = ["", "null", '{"error":"no_route"}', "<p>Log in</p>", '<main id="app">Log in</main>'];
    const badReplies = [200, 403, 404, 503].flatMap((status) =>
      bodies.map((body) => async () => new Response(body, { status })),
    );
    badReplies.push(async () => Promise.reject(new TypeError("offline")));
    badReplies.push(async () => new Response("<main>Log in to the ground's Wi-Fi</main>"));
    for (const [at, badReply] of badReplies.entries()) {
      const before = tab.main.textContent;
      tab.nextFetches.push(badReply);
      await win(at + 1);
      await until("it plans another try", () => tab.timers.length === 1);
      assert.equal(tab.main.textContent, before);
      tab.runTimers();
      await tab.untilShows(`+${((at + 1) / 20).toFixed(3)}`);
    }
  },

  async "it listens again after its stream is refused, and catches up"({ tab, win }) {
    const before = tab.main;
    tab.streams[0].refuse();
    await until("it has fetched the page", () => tab.main !== before);
    await win(10);
    tab.runTimers();
    await tab.untilShows("+0.500");
    assert.equal(tab.streams.length, 2);
  },

  async "it outlasts a crash of the server, with just one stream"({ tab, win }) {
    await killServer();
    await startServer();
    await win(10);
    await tab.untilShows("+0.500");
    tab.runTimers();
    assert.equal(tab.streams.length, 1);
  },

  async "it says when the tournament is deleted"({ tab, path }) {
    await call("DELETE", path);
    await tab.untilShows("This tournament has been deleted.");
  },
};

process.on("exit", () => server?.kill("SIGKILL"));
setTimeout(() => assert.fail("the tests took too long"), 120_000);
await startServer();
({ token } = await call("POST", "/login", admin));
for (const [name, test] of Object.entries(tests)) {
  console.log(name);
  await test(await watchNewCup());
}
await killServer();
process.exit(0);
