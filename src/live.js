// Keeps the table page up to date. The server says only that something changed, so this fetches
// the page again and swaps in its content.
const retryDelay = 5000;
let newest = 0;

async function refresh() {
  const mine = ++newest;
  try {
    const response = await fetch(location.pathname, { cache: "no-store" });
    if (!response.ok && response.status !== 404) throw new Error(`status ${response.status}`);
    const text = await response.text();
    if (mine !== newest) return; // A later fetch has newer news.

    const shown = document.querySelector("main");
    if (response.ok) {
      const fresh = new DOMParser().parseFromString(text, "text/html").querySelector("main");
      if (!fresh) throw new Error("another page answered, such as a Wi-Fi login");
      shown.replaceWith(fresh);
    } else {
      shown.textContent = "This tournament has been deleted.";
    }
  } catch {
    setTimeout(() => mine === newest && refresh(), retryDelay);
  }
}

function listen() {
  const events = new EventSource("events");
  events.addEventListener("changed", refresh);

  // A browser reconnects by itself after a dropped connection, but not after a refusal.
  events.onerror = () => {
    if (events.readyState !== EventSource.CLOSED) return;
    refresh();
    setTimeout(listen, 6 * retryDelay);
  };
}

listen();
