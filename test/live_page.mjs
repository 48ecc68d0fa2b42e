// Opens the storm page that the built server sends, and runs its script while tips arrive and
// connections fail. live_page.sh starts this, with the program's path in PROGRAM and its URL in URL.
import assert from "node:assert/strict";
import { spawn } from "node:child_process";
import { once } from "node:events";
import { after, before, test } from "node:test";
import { setTimeout as sleep } from "node:timers/promises";
import { Tab, speed } from "./tab.mjs";

const origin = process.env.URL;
let server;

async function startServer() {
  const env = { ...process.env, ADMIN_NAME: "admin", ADMIN_PASSWORD: "admin password" };
  server = spawn(process.env.PROGRAM, { env, stdio: ["ignore", "pipe", "ignore"] });
  await once(server.stdout, "data", { signal: AbortSignal.timeout(30_000) });
}

async function killServer() {
  if (server.kill("SIGKILL")) await once(server, "exit");
}

before(startServer);
after(killServer);
process.on("exit", () => server.kill("SIGKILL"));

async function post(path, headers, body) {
  const response = await fetch(origin + path, {
    method: "POST",
    headers: { ...headers, "content-type": "application/json" },
    body: JSON.stringify(body),
  });
  assert.ok(response.ok, `POST ${path} got ${response.status}`);
  return response;
}

async function until(what, condition) {
  const deadline = performance.now() + 20_000;
  while (!condition()) {
    assert.ok(performance.now() < deadline, `gave up waiting until ${what}`);
    await sleep(5);
  }
}

let stationCount = 0;

// Runs `scene` with a new station, and a page that has loaded its table once and is idle.
function pageTest(title, scene) {
  test(title, async (t) => {
    const login = await post("/login", {}, { name: "admin", password: "admin password" });
    const session = { cookie: login.headers.get("set-cookie").split(";")[0] };
    const code = `gauge-${++stationCount}`;
    const station = { code, name: code, time_zone: "UTC", bucket_tenths_mm: 2 };
    await post("/stations", session, { ...station, first_date: "2026-01-01" });
    const { key } = await (await post(`/stations/${code}/keys`, session, { label: "a" })).json();

    // The page shows each station's last tip, which doesn't depend on when this runs.
    const minute = (n) => String(n).padStart(2, "0");
    const logger = { authorization: `Bearer ${key}` };

    async function openPage(name = "the page") {
      const tab = new Tab(origin, session.cookie);
      t.after(() => tab.close());
      await tab.open();
      const row = () => tab.elements.get("storm").innerHTML?.split("<tr>").find((text) => {
        return text.includes(`<small>${code}</small>`);
      });
      await until(`${name} has loaded its table`, row);
      await sleep(4000 / speed);

      const hasTip = (n) => row().includes(`2026-01-01 12:${minute(n)}`);
      const isWarning = () => !tab.elements.get("offline").hidden;
      return {
        tab,
        openPage,
        tip: (n) => post("/tips", logger, { tips: [`2026-01-01T12:${minute(n)}:00Z`] }),
        report: (period) => post("/tips", logger, period),
        markOutage: (period) => post(`/stations/${code}/outages`, session, { ...period, reason: "ice" }),
        says: (words, is = true) => until(`"${words}" is ${is}`, () => row().includes(words) === is),
        shows: (n) => until(`${name} shows tip ${n}`, () => hasTip(n)),
        warns: () => until(`${name} warns`, isWarning),
        showsOrWarns: (n) => until(`${name} shows tip ${n} or warns`, () => hasTip(n) || isWarning()),
        stopsWarning: () => until(`${name} stops warning`, () => !isWarning()),
        signOut: () => post("/logout", session, {}),
      };
    }

    await scene(await openPage());
  });
}

const unavailable = () => new Response("", { status: 503 });

pageTest("each tip shows without a reload", async ({ tab, tip, shows }) => {
  for (const n of [1, 2]) {
    await tip(n);
    await shows(n);
    assert.ok(tab.elements.get("offline").hidden);
  }
});

pageTest("a period, a silence and an outage show without a reload", async (page) => {
  const fromNow = (seconds) => new Date(Date.now() + seconds * 1000).toISOString();
  await page.report({ from: fromNow(-3600), to: fromNow(-1790) });
  await page.says("silent", false);
  await page.says("silent");
  await page.markOutage({ from: fromNow(-60), to: fromNow(3600) });
  await page.says("out of order");
});

pageTest("a tip that arrives while the table is loading shows too", async ({ tab, tip, shows }) => {
  let isFirstLoad = true;
  tab.network = async (path, send) => {
    const response = await send();
    if (isFirstLoad) {
      isFirstLoad = false;
      await tip(2);

      // The server tells the page within a second.
      await sleep(1500);
    }
    return response;
  };
  await tip(1);
  await shows(2);
});

pageTest("in a storm, the table loads at most every two seconds", async ({ tab, tip, shows }) => {
  const loads = [];
  tab.network = (path, send) => {
    loads.push(performance.now() * speed);
    return send();
  };
  for (let n = 1; n <= 40; n++) {
    await tip(n);
    await sleep(30);
  }
  await shows(40);

  // A timer is rounded to whole milliseconds of real time.
  assert.ok(loads.length > 1);
  for (let i = 1; i < loads.length; i++) assert.ok(loads[i] - loads[i - 1] > 2000 - 2 * speed);
});

pageTest("a failed load is tried again, with no new tip to prompt it", async (page) => {
  page.tab.network = unavailable;
  await page.tip(1);
  await page.warns();
  page.tab.network = (path, send) => send();
  await page.shows(1);
  await page.stopsWarning();
});

pageTest("the page warns while the server is down, and then catches up", async (page) => {
  await killServer();
  await page.warns();
  await startServer();
  await page.tip(1);
  await page.shows(1);
  await page.stopsWarning();
});

pageTest("the page warns while its stream is refused, and keeps asking", async (page) => {
  let refusals = 0;
  page.tab.network = (path, send) => {
    if (path !== "/live/events") return send();
    refusals += 1;
    return unavailable();
  };
  page.tab.breakStream();
  await page.warns();
  await until("it has asked three times", () => {
    assert.ok(!page.tab.elements.get("offline").hidden, "the warning went with no stream open");
    return refusals >= 3;
  });

  page.tab.network = (path, send) => send();
  await page.stopsWarning();
  await page.tip(1);
  await page.shows(1);
});

pageTest("a tip shows even if the stream has died without a word", async ({ tab, tip, shows }) => {
  tab.silenceStream();
  await tip(1);
  await shows(1);
});

pageTest("in dry weather, the page doesn't warn", async ({ tab }) => {
  let streams = 0;
  tab.network = (path, send) => {
    if (path === "/live/events") streams += 1;
    return send();
  };
  await until("it has replaced its quiet stream twice", () => {
    assert.ok(tab.elements.get("offline").hidden);
    return streams >= 2;
  });
});

// What may become of a request.
const outcomes = {
  works: (send) => send(),
  "is refused": unavailable,
  fails: () => Promise.reject(new TypeError("fetch failed")),
  hangs: () => new Promise(() => {}),
};

// A proxy that buffers may pass on a stream's headers, and none of its events.
const streamOutcomes = {
  ...outcomes,
  "is mute": () => {
    return new Response(new ReadableStream(), { headers: { "content-type": "text/event-stream" } });
  },
};

pageTest("whatever fails, a page is current or warns, and then recovers", async ({ openPage, tip }) => {
  const cases = ["breakStream", "silenceStream"].flatMap((loss) => {
    return Object.keys(streamOutcomes).flatMap((stream) => {
      return Object.keys(outcomes).map((table) => ({ loss, stream, table }));
    });
  });
  const pages = await Promise.all(cases.map((faults) => openPage(JSON.stringify(faults))));
  for (const [i, { loss, stream, table }] of cases.entries()) {
    pages[i].tab.network = (path, send) => {
      return (path === "/live/events" ? streamOutcomes[stream] : outcomes[table])(send);
    };
    pages[i].tab[loss]();
  }
  await tip(1);
  await Promise.all(pages.map((page) => page.showsOrWarns(1)));

  // The requests that hung never end.
  for (const { tab } of pages) tab.network = (path, send) => send();
  await tip(2);
  await Promise.all(pages.map((page) => page.shows(2).then(page.stopsWarning)));
});

pageTest("a page whose session has ended goes to the sign-in form", async ({ tab, signOut }) => {
  await signOut();
  tab.breakStream();
  await until("the page has left", () => tab.address === "/sign-in");
});
