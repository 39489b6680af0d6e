// The script of both pages: what they share, and then a part for each. It's one file because
// `http.asset` can't join files, and one that the pages imported would need a route of its own.

async function get(url, signal) {
  const response = await fetch(url, { cache: "no-store", signal });
  if (!response.ok) throw new Error(`${url} got status ${response.status}`);
  return response;
}

// The server draws the page, so this only swaps in the part that `partOf` finds in a fresh copy.
async function refresh(partOf, signal) {
  const response = await get(location.href, signal);
  const fresh = new DOMParser().parseFromString(await response.text(), "text/html");
  partOf(document).replaceWith(partOf(fresh));
}

// Posts to a form's address with the lead's token. Returns the server's `reply`, and if it refused,
// a `refusal` to show. `what` is the word for what was sent.
async function sendAsLead(form, what, body, headers = {}) {
  const token = document.getElementById("token").value.trim();
  const response = await fetch(form.getAttribute("action"), {
    method: "POST",
    headers: { authorization: `Bearer ${token}`, ...headers },
    body,
  });
  if (response.status === 401) return { refusal: "That isn't a survey lead's token." };
  const reply = await response.json();
  return response.ok ? { reply } : { reply, refusal: `The ${what} failed: ${reply.message}` };
}

// Runs `send` at each press of the form's button, unless it's still running. A second press would
// send the same thing again, and its answer would replace the first one's.
function onSubmit(form, send) {
  let isSending = false;
  form.addEventListener("submit", async event => {
    event.preventDefault();
    if (isSending) return;
    isSending = true;
    await send(form, document.getElementById("outcome"));
    isSending = false;
  });
}

// --- The dashboard keeps its figures fresh, and uploads a log.

const staleNotice = "These figures may be out of date. Reconnecting…";
const longestSilence = 45_000; // The server pings a quiet stream every 15 s.
const retryDelay = 3000;

const livePart = page => page.getElementById("live");

function setNotice(text) {
  document.getElementById("notice").textContent = text;
}

// Refreshes at each change until the stream ends, one at a time so that an older page can't replace
// a newer one. An EventSource would hide the pings, which tell a quiet server from a lost one.
async function follow(signal, onHeard) {
  const response = await get("/events", signal);
  const reader = response.body.pipeThrough(new TextDecoderStream()).getReader();
  let unread = "";
  for (;;) {
    const { done, value } = await reader.read();
    if (done) return;
    onHeard();
    const lines = (unread + value).split("\n");
    unread = lines.pop();
    if (lines.includes("event: changed")) {
      await refresh(livePart, signal);
      setNotice("");
    }
  }
}

let connection = null; // Aborting this ends the stream, and any refresh.
let timer; // the connection's deadline, or else the next try

function resetTimer(ms, action) {
  clearTimeout(timer);
  timer = setTimeout(action, ms);
}

// Each new stream begins with an event, so starting again makes up for whatever was missed.
async function listen() {
  if (connection || document.hidden) return;
  connection = new AbortController();
  const extendDeadline = () => resetTimer(longestSilence, () => connection.abort());
  extendDeadline();
  await follow(connection.signal, extendDeadline).catch(console.warn);

  connection.abort();
  connection = null;
  setNotice(staleNotice);
  resetTimer(retryDelay, listen);
}

// Returns what to tell the lead.
async function upload(form) {
  const { reply, refusal } = await sendAsLead(form, "upload", new FormData(form));
  if (refusal) return refusal;
  return `${reply.file_name}: ${reply.counted} counted, ${reply.repeated} counted before, ` +
    `${reply.rejected} rejected.`;
}

function startDashboard() {
  // A browser's tabs share six connections to the server, so a hidden one mustn't hold any.
  document.addEventListener("visibilitychange", () => {
    if (document.hidden) connection?.abort();
    else listen();
  });

  listen();

  onSubmit(document.getElementById("upload"), async (form, outcome) => {
    outcome.textContent = "Uploading…";
    outcome.textContent =
      await upload(form).catch(() => "No answer came. It's safe to send it again.");
  });
}

if (livePart(document)) startDashboard();

// --- An upload's report withdraws that upload, and says what came of it.

const question = "Withdraw this upload? The survey's figures will change, and there's no undo.";

// The form is in this part, and so it goes once the upload is withdrawn.
const reportPart = page => page.getElementById("report");

function inWords({ removed, kept, added }) {
  const count = number => number.toLocaleString("en");
  return `Withdrawn. Of its weighings, ${count(removed)} no longer ` +
    `${removed === 1 ? "counts" : "count"}, and ${count(kept)} still ` +
    `${kept === 1 ? "counts" : "count"} under another upload. ${count(added)} ` +
    `${added === 1 ? "weighing counts" : "weighings count"} now that didn't before.`;
}

// Returns what to tell the lead, and whether the upload is known to be withdrawn.
async function withdraw(form) {
  const body = JSON.stringify({ reason: document.getElementById("reason").value });
  const { reply, refusal } =
    await sendAsLead(form, "withdrawal", body, { "content-type": "application/json" });
  if (!refusal) return [inWords(reply), true];
  if (reply?.error === "already_withdrawn") return ["This upload was already withdrawn.", true];
  return [refusal, false];
}

function startReport() {
  onSubmit(document.getElementById("withdraw"), async (form, outcome) => {
    if (!confirm(question)) return;
    outcome.textContent = "Withdrawing…";
    const [message, isWithdrawn] =
      await withdraw(form).catch(() => ["No answer came. It's safe to try again.", false]);
    outcome.textContent = message;
    if (!isWithdrawn) return;
    await refresh(reportPart).catch(() => (outcome.textContent += " Reload to see it."));
  });
}

if (reportPart(document)) startReport();
