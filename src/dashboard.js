// Keeps the dashboard's figures fresh.
const notice = document.getElementById("notice");
const staleNotice = "These figures may be out of date. Reconnecting…";

// The server draws the page, so this only swaps in the part that changes.
async function refresh() {
  const response = await fetch(location.href, { cache: "no-store" });
  if (!response.ok) throw new Error(`the dashboard got status ${response.status}`);
  const page = new DOMParser().parseFromString(await response.text(), "text/html");
  document.getElementById("live").replaceWith(page.getElementById("live"));
  notice.textContent = "";
}

// Refreshes run one after another, so that an older page can't replace a newer one.
let refreshed = Promise.resolve();

// Each new stream begins with an event, so starting again also makes up for a failed refresh.
function listen() {
  const events = new EventSource("/events");
  let hasEnded = false;
  const startAgain = () => {
    notice.textContent = staleNotice;
    if (hasEnded) return;
    hasEnded = true;
    events.close();
    setTimeout(listen, 3000);
  };

  events.addEventListener("error", startAgain);
  events.addEventListener("changed", () => {
    refreshed = refreshed.then(refresh).catch(startAgain);
  });
}

listen();
