// Keeps the table page up to date. The server says only that something changed, so this fetches
// the page again and swaps in its content.
const retryDelay = 5000;
let newest = 0;

async function refresh() {
  const mine = ++newest;
  try {
    const response = await fetch(location.pathname, { cache: "no-store" });
    const text = await response.text();
    if (mine !== newest) return; // A later fetch has newer news.

    // Something else may have answered, such as a proxy or a Wi-Fi login, so a status isn't enough.
    const shown = document.querySelector("#points-table");
    const fresh = new DOMParser().parseFromString(text, "text/html").querySelector("#points-table");
    if (fresh) {
      shown.replaceWith(fresh);
    } else if (response.status === 404 && JSON.parse(text).error === "not_found") {
      shown.textContent = "This tournament has been deleted.";
    } else {
      throw new Error(`an unexpected reply, with status ${response.status}`);
    }
  } catch {
    setTimeout(() => mine === newest && refresh(), retryDelay);
  }
}

function listen() {
  const events = new EventSource("events");
  events.addEventListener("changed", refresh);

  // A browser reconnects by itself after a dropped connection, but not after a refusal.
  events.onerror = () => {
    if (events.readyState !== EventSource.CLOSED) return;
    refresh();
    setTimeout(listen, 6 * retryDelay);
  };
}

listen();
