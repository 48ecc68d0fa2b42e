// Keeps the storm page's table current, and says so when it can't.
const storm = document.getElementById("storm");
const warning = document.getElementById("offline");
let events;
let watchdog;
let isWanted = false;
let isRefreshing = false;

const pause = (ms) => new Promise((resolve) => setTimeout(resolve, ms));

// In a storm, tips come faster than anyone can read, so this loads at most once every two seconds.
async function refresh() {
  isWanted = true;
  if (isRefreshing) return;
  isRefreshing = true;
  while (isWanted) {
    isWanted = false;
    try {
      const response = await fetch("/live/table", { signal: AbortSignal.timeout(30000) });
      if (response.status === 401) return location.assign("/sign-in");
      if (!response.ok) throw new Error(`status ${response.status}`);
      storm.innerHTML = await response.text();
      warning.hidden = events.readyState === EventSource.OPEN;
    } catch {
      warning.hidden = false;
      isWanted = true;
    }
    await pause(2000);
  }
  isRefreshing = false;
}

function unlessHeardWithin(ms, action) {
  clearTimeout(watchdog);
  watchdog = setTimeout(action, ms);
}

// A stream can die with no error, and a script can't see the server's pings. But a new stream starts
// with an event, so one that has gone quiet is replaced, and its replacement has to speak.
function listen() {
  events?.close();
  events = new EventSource("/live/events");
  unlessHeardWithin(15000, () => {
    warning.hidden = false;
    listen();
  });
  events.addEventListener("changed", () => {
    unlessHeardWithin(30000, listen);
    refresh();
  });
  events.addEventListener("error", () => {
    warning.hidden = false;

    // A browser reconnects by itself, except after a refusal, such as an ended session's.
    if (events.readyState === EventSource.CLOSED) {
      refresh();
      unlessHeardWithin(5000, listen);
    }
  });
}

listen();
