// Just enough of a browser's tab to run a page's script: elements by id, fetch, EventSource and
// timers. A script that uses anything else fails, so add that here when the page needs it.
import assert from "node:assert/strict";
import vm from "node:vm";

// The page's timers run this many times as fast as real ones.
export const speed = 10;

export class Tab {
  elements = new Map();
  address = "/";

  // Every request goes through this, so a test can replace it to delay or fail one.
  network = (path, send) => send();

  #origin;
  #cookie;
  #isClosed = false;
  #stream;
  #silencedStream;

  constructor(origin, cookie) {
    this.#origin = origin;
    this.#cookie = cookie;
  }

  async open() {
    const page = await this.#fetch(this.address);
    const html = await page.text();
    for (const [tag, id] of html.matchAll(/<\w+ [^>]*\bid="([^"]+)"[^>]*>/g)) {
      this.elements.set(id, Object.seal({ hidden: / hidden\b/.test(tag), innerHTML: null }));
    }

    // A browser wouldn't run the script, or let it connect, unless these hold.
    const policy = page.headers.get("content-security-policy");
    assert.match(policy, /script-src [^;]*'self'/);
    assert.doesNotMatch(policy, /(default|connect)-src (?![^;]*'self')/);
    const script = await this.#fetch(html.match(/<script type="module" src="([^"]+)">/)[1]);
    assert.match(script.headers.get("content-type"), /^text\/javascript/);

    vm.runInNewContext(`"use strict"; ${await script.text()}`, {
      document: { getElementById: (id) => this.elements.get(id) ?? null },
      location: { assign: (path) => this.#leave(path) },
      fetch: (path, options) => this.#fetch(path, options?.signal),
      setTimeout: (callback, ms) => this.#setTimeout(callback, ms),
      clearTimeout,
      AbortSignal: { timeout: (ms) => AbortSignal.timeout(ms / speed) },
      EventSource: this.#eventSourceClass(),
    });
  }

  breakStream() {
    this.#stream.abort();
  }

  // As when a laptop wakes or a router forgets the connection: no more events, and no error either.
  silenceStream() {
    this.#silencedStream = this.#stream;
  }

  close() {
    this.#isClosed = true;
    this.#stream?.abort();
  }

  #leave(path) {
    this.address = path;
    this.close();
  }

  // A closed tab's timers never fire.
  #setTimeout(callback, ms) {
    return setTimeout(() => this.#isClosed || callback(), ms / speed).unref();
  }

  // A request that `network` holds up still ends when it's aborted.
  async #fetch(path, signal) {
    const options = { headers: { cookie: this.#cookie }, signal };
    const reply = this.network(path, () => fetch(this.#origin + path, options));
    const aborted = new Promise((_, reject) => signal?.addEventListener("abort", reject));
    return Promise.race([reply, aborted]);
  }

  // As in the HTML standard, it reconnects after a broken connection, but not after a refusal.
  #eventSourceClass() {
    const tab = this;
    return class EventSource extends EventTarget {
      static CONNECTING = 0;
      static OPEN = 1;
      static CLOSED = 2;
      readyState = EventSource.CONNECTING;
      #connection;

      constructor(path) {
        super();
        this.#connect(path);
      }

      close() {
        this.readyState = EventSource.CLOSED;
        this.#connection.abort();
      }

      async #connect(path) {
        if (this.readyState === EventSource.CLOSED) return;
        tab.#stream = this.#connection = new AbortController();
        const response = await tab.#fetch(path, this.#connection.signal).catch(() => null);
        if (response) {
          const isStream = response.headers.get("content-type") === "text/event-stream";
          if (response.status !== 200 || !isStream) return this.#enter(EventSource.CLOSED, "error");
          this.#enter(EventSource.OPEN, "open");
          await this.#read(response.body).catch(() => {});
        }

        this.#enter(EventSource.CONNECTING, "error");
        tab.#setTimeout(() => this.#connect(path), 3000);
      }

      async #read(body) {
        let unread = "";
        for await (const text of body.pipeThrough(new TextDecoderStream())) {
          if (this.#connection === tab.#silencedStream) continue;
          const blocks = (unread + text).split("\n\n");
          unread = blocks.pop();
          for (const block of blocks.filter((block) => /^data:/m.test(block))) {
            this.dispatchEvent(new Event(block.match(/^event: ?(.*)/m)?.[1] ?? "message"));
          }
        }
      }

      #enter(state, eventName) {
        if (this.readyState === EventSource.CLOSED) return;
        this.readyState = state;
        if (!tab.#isClosed) this.dispatchEvent(new Event(eventName));
      }
    };
  }
}
