// Keeps the dashboard's figures fresh, and sends its form.
const notice = document.getElementById("notice");
const staleNotice = "These figures may be out of date. Reconnecting…";

// The server draws the page, so this only swaps in the part that changes.
async function refresh() {
  const response = await fetch(location.href, { cache: "no-store" });
  if (!response.ok) throw new Error(`the dashboard got status ${response.status}`);
  const page = new DOMParser().parseFromString(await response.text(), "text/html");
  document.getElementById("live").replaceWith(page.getElementById("live"));
  notice.textContent = "";
}

// Refreshes run one after another, so that an older page can't replace a newer one.
let refreshed = Promise.resolve();

// Each new stream begins with an event, so starting again also makes up for a failed refresh.
function listen() {
  const events = new EventSource("/events");
  let hasEnded = false;
  const startAgain = () => {
    notice.textContent = staleNotice;
    if (hasEnded) return;
    hasEnded = true;
    events.close();
    setTimeout(listen, 3000);
  };

  events.addEventListener("error", startAgain);
  events.addEventListener("changed", () => {
    refreshed = refreshed.then(refresh).catch(startAgain);
  });
}

listen();

const form = document.getElementById("upload");
const outcome = document.getElementById("outcome");

// Returns what to tell the lead.
async function upload() {
  const token = document.getElementById("token").value.trim();
  const response = await fetch("/uploads", {
    method: "POST",
    headers: { authorization: `Bearer ${token}` },
    body: new FormData(form),
  });
  if (response.status === 401) return "That isn't a survey lead's token.";
  const reply = await response.json();
  if (!response.ok) return `The upload failed: ${reply.message}`;
  return `${reply.file_name}: ${reply.counted} counted, ${reply.repeated} counted before, ` +
    `${reply.rejected} rejected.`;
}

form.addEventListener("submit", async event => {
  event.preventDefault();
  outcome.textContent = "Uploading…";
  outcome.textContent = await upload().catch(() => "No answer came. It's safe to send it again.");
});
