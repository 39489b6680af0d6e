// Sends the form that withdraws an upload, and says what came of it.
const form = document.getElementById("withdraw");
const outcome = document.getElementById("outcome");
const question = "Withdraw this upload? The survey's figures will change, and there's no undo.";

// The server draws the page, so this only swaps in the part that changes. The form goes with it.
async function refresh() {
  const response = await fetch(location.href, { cache: "no-store" });
  if (!response.ok) throw new Error(`the page got status ${response.status}`);
  const page = new DOMParser().parseFromString(await response.text(), "text/html");
  document.getElementById("report").replaceWith(page.getElementById("report"));
}

function inWords({ removed, kept, added }) {
  const count = number => number.toLocaleString("en");
  return `Withdrawn. Of its weighings, ${count(removed)} no longer ` +
    `${removed === 1 ? "counts" : "count"}, and ${count(kept)} still ` +
    `${kept === 1 ? "counts" : "count"} under another upload. ${count(added)} ` +
    `${added === 1 ? "weighing counts" : "weighings count"} now that didn't before.`;
}

// Returns what to tell the lead, and whether the upload is known to be withdrawn.
async function withdraw() {
  const token = document.getElementById("token").value.trim();
  const response = await fetch(form.getAttribute("action"), {
    method: "POST",
    headers: { authorization: `Bearer ${token}`, "content-type": "application/json" },
    body: JSON.stringify({ reason: document.getElementById("reason").value }),
  });
  if (response.status === 401) return ["That isn't a survey lead's token.", false];
  const reply = await response.json();
  if (response.ok) return [inWords(reply), true];
  if (reply.error === "already_withdrawn") return ["This upload was already withdrawn.", true];
  return [`The withdrawal failed: ${reply.message}`, false];
}

// A second click would be refused, and its answer would replace the first one's numbers.
let isSending = false;

form.addEventListener("submit", async event => {
  event.preventDefault();
  if (isSending || !confirm(question)) return;
  isSending = true;
  outcome.textContent = "Withdrawing…";
  const [message, isWithdrawn] =
    await withdraw().catch(() => ["No answer came. It's safe to try again.", false]);
  outcome.textContent = message;
  if (isWithdrawn) await refresh().catch(() => (outcome.textContent += " Reload to see it."));
  isSending = false;
});
