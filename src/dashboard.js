// Keeps the dashboard's figures fresh, and sends its form.
const notice = document.getElementById("notice");
const staleNotice = "These figures may be out of date. Reconnecting…";
const longestSilence = 45_000; // The server pings a quiet stream every 15 s.
const retryDelay = 3000;

async function get(url, signal) {
  const response = await fetch(url, { cache: "no-store", signal });
  if (!response.ok) throw new Error(`${url} got status ${response.status}`);
  return response;
}

// The server draws the page, so this only swaps in the part that changes.
async function refresh(signal) {
  const response = await get(location.href, signal);
  const page = new DOMParser().parseFromString(await response.text(), "text/html");
  document.getElementById("live").replaceWith(page.getElementById("live"));
  notice.textContent = "";
}

// Refreshes at each change until the stream ends, one at a time so that an older page can't replace
// a newer one. An EventSource would hide the pings, which tell a quiet server from a lost one.
async function follow(signal, onHeard) {
  const response = await get("/events", signal);
  const reader = response.body.pipeThrough(new TextDecoderStream()).getReader();
  let unread = "";
  for (;;) {
    const { done, value } = await reader.read();
    if (done) return;
    onHeard();
    const lines = (unread + value).split("\n");
    unread = lines.pop();
    if (lines.includes("event: changed")) await refresh(signal);
  }
}

let connection = null; // Aborting this ends the stream, and any refresh.
let timer; // the connection's deadline, or else the next try

function resetTimer(ms, action) {
  clearTimeout(timer);
  timer = setTimeout(action, ms);
}

// Each new stream begins with an event, so starting again makes up for whatever was missed.
async function listen() {
  if (connection || document.hidden) return;
  connection = new AbortController();
  const extendDeadline = () => resetTimer(longestSilence, () => connection.abort());
  extendDeadline();
  await follow(connection.signal, extendDeadline).catch(console.warn);

  connection.abort();
  connection = null;
  notice.textContent = staleNotice;
  resetTimer(retryDelay, listen);
}

// A browser's tabs share six connections to the server, so a hidden one mustn't hold any.
document.addEventListener("visibilitychange", () => {
  if (document.hidden) connection?.abort();
  else listen();
});

listen();

const form = document.getElementById("upload");
const outcome = document.getElementById("outcome");

// Returns what to tell the lead.
async function upload() {
  const token = document.getElementById("token").value.trim();
  const response = await fetch("/uploads", {
    method: "POST",
    headers: { authorization: `Bearer ${token}` },
    body: new FormData(form),
  });
  if (response.status === 401) return "That isn't a survey lead's token.";
  const reply = await response.json();
  if (!response.ok) return `The upload failed: ${reply.message}`;
  return `${reply.file_name}: ${reply.counted} counted, ${reply.repeated} counted before, ` +
    `${reply.rejected} rejected.`;
}

// A second click would record the same log again, and its answer would replace the first one's.
let isSending = false;

form.addEventListener("submit", async event => {
  event.preventDefault();
  if (isSending) return;
  isSending = true;
  outcome.textContent = "Uploading…";
  outcome.textContent = await upload().catch(() => "No answer came. It's safe to send it again.");
  isSending = false;
});
