// Uses the dashboard as a survey lead would. dashboard.sh runs this. The scenes share one server and
// two tabs, so each goes on from the one before.
import assert from "node:assert/strict";
import { spawn } from "node:child_process";
import { once } from "node:events";
import { setTimeout as sleep } from "node:timers/promises";
import { isDeepStrictEqual } from "node:util";
import { isStream, openTab } from "./browser.mjs";

const token = "a-long-token-for-ann";
const header = "scale,reading,category,mass_kg\n";
const staleNotice = "These figures may be out of date. Reconnecting…";

let server;
process.on("exit", () => server?.kill("SIGKILL"));

async function start() {
  const env = { ...process.env, LEAD_TOKENS: `ann:${token}` };
  server = spawn(process.env.PROGRAM, { env, stdio: ["ignore", "pipe", "inherit"] });
  await once(server.stdout, "data");
}

async function kill() {
  server.kill("SIGKILL");
  await once(server, "exit");
}

async function becomes(read, expected) {
  const deadline = Date.now() + 30_000;
  while (!isDeepStrictEqual(read(), expected) && Date.now() < deadline) await sleep(10);
  assert.deepEqual(read(), expected);
}

// The scenes find things by what a person sees, and never by an id, as those are under test.
const all = (within, tag) => within.descendants().filter(element => element.tag === tag);
const withText = (within, tag, text) => all(within, tag).find(it => it.textContent.startsWith(text));
const field = (tab, label) => withText(tab.document, "label", label).descendants()[0];
const rowOf = (tab, title) => withText(tab.document, "tr", title);
const menCounted = tab => Number(all(rowOf(tab, "Adult male"), "td")[0].textContent);

function messages(tab) {
  const statuses = all(tab.document, "p").filter(it => it.attributes.role === "status");
  return statuses.map(it => it.textContent).filter(text => text !== "");
}

// Fills in the page's form by its labels, with a lead's token unless `values` has another, and presses
// its button. Returns a promise that the script has said how that went.
function sendForm(tab, values) {
  for (const [label, value] of Object.entries({ "Your token": ` ${token} `, ...values })) {
    field(tab, label).value = value;
  }

  const event = new Event("submit", { cancelable: true });
  const sent = all(tab.document, "form")[0].listeners.submit(event);
  assert.ok(event.defaultPrevented, "the browser would send the form too, without the token");
  return sent;
}

// Uploads a log from the dashboard.
async function submit(tab, log, changes = {}) {
  const sent = sendForm(tab, {
    "Scale log": new File([log], "gate.csv"),
    "Station": "osl",
    "Season": "winter",
    "Route type": "charter",
    ...changes,
  });
  assert.equal(messages(tab)[0], "Uploading…");
  await sent;
}

// Follows the dashboard's link to the newest upload.
function openNewestReport(dashboard) {
  const { href } = withText(dashboard.document, "a", "Details").attributes;
  return openTab(new URL(href, dashboard.href).href);
}

// Withdraws an upload from its page, giving this answer if asked to confirm.
async function withdraw(tab, reason, { confirms = true, ...changes } = {}) {
  tab.confirm = () => confirms;
  await sendForm(tab, { "Reason": reason, ...changes });
}

const man = number => `G1,${number},M,80.0\n`;

const scenes = {
  async "an upload is reported, and shows on every open dashboard"(lead, watcher) {
    await submit(lead, header + man(1) + man(2) + man(3) + man(1) + man(2) + "G1,4,M,800.0\n");
    assert.deepEqual(messages(lead), ["gate.csv: 3 counted, 2 counted before, 1 rejected."]);
    for (const tab of [lead, watcher]) {
      await becomes(() => menCounted(tab), 3);
      const cells = all(rowOf(tab, "gate.csv"), "td").map(cell => cell.textContent);
      assert.deepEqual(cells.slice(2), ["OSL", "winter", "charter", "3", "2", "1 rejected"]);
    }
  },

  async "a refresh leaves a half-filled form alone"(lead, watcher) {
    field(watcher, "Station").value = "BG";
    await submit(lead, header + man(4));
    await becomes(() => menCounted(watcher), 4);
    assert.equal(field(watcher, "Station").value, "BG");
  },

  async "the token isn't among the form's fields, which a browser may send by itself"(lead) {
    assert.equal(field(lead, "Your token").attributes.name, undefined);
  },

  async "a refused upload says why"(lead) {
    await submit(lead, header + man(5), { "Your token": "a-long-token-for-eve" });
    assert.deepEqual(messages(lead), ["That isn't a survey lead's token."]);
    await submit(lead, header + man(5), { "Season": "" });
    assert.deepEqual(messages(lead), ["The upload failed: season must be summer or winter"]);
    await submit(lead, header + "x\n".repeat(20_001));
    assert.deepEqual(messages(lead), [
      "The upload failed: a log may have 20000 readings, so split this one",
    ]);
  },

  async "a refresh that fails is owned up to, and made up for"(lead, watcher) {
    watcher.deliver = () => new Response("busy", { status: 503 });
    await submit(lead, header + man(5));
    await becomes(() => [menCounted(watcher), messages(watcher)], [4, [staleNotice]]);
    watcher.deliver = response => response;
    await becomes(() => [menCounted(watcher), messages(watcher)], [5, []]);
  },

  async "a slow refresh doesn't replace a newer one"(lead, watcher) {
    let release;
    watcher.deliver = response => {
      watcher.deliver = next => next;
      return new Promise(resolve => (release = () => resolve(response)));
    };

    await submit(lead, header + man(6));
    await becomes(() => release !== undefined, true);
    await submit(lead, header + man(7));
    await becomes(() => menCounted(lead), 7);
    await sleep(200); // A second refresh that didn't wait its turn would finish now.
    release();
    await sleep(200);
    await becomes(() => menCounted(watcher), 7);
  },

  async "the page says when the server is gone, and catches up when it's back"(lead, watcher) {
    await kill();
    for (const tab of [lead, watcher]) await becomes(() => messages(tab).at(-1), staleNotice);
    await submit(lead, header + man(8));
    assert.equal(messages(lead)[0], "No answer came. It's safe to send it again.");

    await start();
    await submit(lead, header + man(8));
    await becomes(() => [menCounted(watcher), messages(watcher), watcher.streams.size], [8, [], 1]);
  },

  // A server that loses its power or its network closes no connection.
  async "the page says within a minute when the server falls silent"(lead, watcher) {
    server.kill("SIGSTOP");
    await sleep(200); // so that nothing is still on its way
    watcher.timers.skip(60_000);
    await becomes(() => messages(watcher), [staleNotice]);
    server.kill("SIGCONT");
    await becomes(() => [messages(watcher), watcher.streams.size], [[], 1]);
  },

  async "whichever response stalls, the page owns up, and then catches up"(lead, watcher) {
    const stalls = [() => new Promise(() => {}), head => new Response(new ReadableStream(), head)];
    let count = menCounted(watcher);
    for (const stallsStream of [false, true]) {
      for (const stall of stalls) {
        let hasStalled = false;
        watcher.deliver = response => {
          // A refresh that fails has the page open a new stream.
          if (isStream(response) !== stallsStream) {
            return stallsStream ? new Response("busy", { status: 503 }) : response;
          }
          hasStalled = true;
          watcher.deliver = () => new Response("busy", { status: 503 });
          return stall(response);
        };

        await submit(lead, header + man(++count));
        await becomes(() => hasStalled, true);
        watcher.timers.skip(60_000);
        await becomes(() => [menCounted(watcher), messages(watcher)], [count - 1, [staleNotice]]);

        watcher.deliver = response => response;
        const caughtUp = () => [menCounted(watcher), messages(watcher), watcher.streams.size];
        await becomes(caughtUp, [count, [], 1]);
      }
    }
  },

  async "a stream that's only quiet is kept"(lead, watcher) {
    const [stream] = watcher.streams;
    const { chunks } = stream;
    watcher.timers.skip(20_000);
    await becomes(() => stream.chunks > chunks, true); // The server's ping takes up to 15 s.
    watcher.timers.skip(30_000);
    await sleep(200);
    assert.ok(watcher.streams.has(stream));
    assert.deepEqual(messages(watcher), []);
  },

  async "dashboards in other tabs don't hold up the one that's in front"(lead, watcher) {
    const behind = [];
    while (behind.length < 6) {
      const tab = await openTab(lead.href);
      await sleep(100); // so that its stream opens, if it can
      tab.setHidden(true);
      behind.push(tab);
    }

    const count = menCounted(watcher) + 1;
    const sent = submit(lead, header + man(count));
    await becomes(() => menCounted(watcher), count);
    await sent;
  },

  async "whenever a tab is hidden it lets go of its stream, and catches up when shown"(lead, watcher) {
    let count = menCounted(watcher);
    const hideDuring = isWanted => async () => {
      watcher.deliver = response => {
        if (isWanted(response)) watcher.setHidden(true);
        return isWanted(response) ? response : new Response("busy", { status: 503 });
      };
      await submit(lead, header + man(++count));
      await becomes(() => watcher.document.hidden, true);
    };

    const moments = {
      quiet: () => watcher.setHidden(true),
      refreshing: hideDuring(response => !isStream(response)),
      connecting: hideDuring(isStream),
      async retrying() {
        watcher.deliver = () => new Response("busy", { status: 503 });
        await submit(lead, header + man(++count));
        await becomes(() => messages(watcher), [staleNotice]);
        watcher.setHidden(true);
      },
    };

    for (const [moment, hide] of Object.entries(moments)) {
      await hide();
      watcher.deliver = response => response;
      await submit(lead, header + man(++count));
      await sleep(300); // A retry would have come by now.
      await becomes(() => [moment, watcher.streams.size], [moment, 0]);

      watcher.setHidden(false);
      const caughtUp = () => [menCounted(watcher), messages(watcher), watcher.streams.size];
      await becomes(caughtUp, [count, [], 1]);
    }
  },

  async "a withdrawal that's called off or refused changes nothing"(lead) {
    const page = await openNewestReport(lead);
    assert.equal(field(page, "Your token").attributes.name, undefined);
    await withdraw(page, "Faulty", { confirms: false });
    assert.deepEqual(messages(page), []);
    await withdraw(page, "Faulty", { "Your token": "a-long-token-for-eve" });
    assert.deepEqual(messages(page), ["That isn't a survey lead's token."]);
    await withdraw(page, "  ");
    assert.deepEqual(messages(page), ["The withdrawal failed: reason must have 1 to 500 characters"]);
    assert.doesNotMatch(await (await fetch(page.href)).text(), /Withdrawn/);
  },

  async "a withdrawal is put in words, and shows on its page and every dashboard"(lead, watcher) {
    const count = menCounted(watcher);
    const log = masses => header + masses.map((kg, at) => `G2,${at},M,${kg}.0\n`).join("");
    await submit(lead, log([176, 176, 176, 80]));
    await becomes(() => menCounted(lead), count + 4);
    const page = await openNewestReport(lead);
    await submit(lead, log([80, 80, 800, 80]));

    // The button is clicked twice.
    await Promise.all([withdraw(page, `Set to "lb"`), withdraw(page, "Again")]);
    assert.deepEqual(messages(page), [
      "Withdrawn. Of its weighings, 3 no longer count, and 1 still counts under another upload. " +
        "2 weighings count now that didn't before.",
    ]);
    assert.equal(all(page.document, "form").length, 0);
    await becomes(() => [menCounted(lead), menCounted(watcher)], [count + 3, count + 3]);
    for (const tab of [page, watcher]) {
      assert.match(withText(tab.document, "p", "Withdrawn by ann").textContent, /UTC: Set to .+lb/);
    }
  },

  async "a withdrawal whose answer is lost shows when it's tried again"(lead) {
    const page = await openNewestReport(lead);
    page.deliver = () => Promise.reject(new TypeError("lost"));
    await withdraw(page, "First try");
    assert.deepEqual(messages(page), ["No answer came. It's safe to try again."]);
    page.deliver = response => response;
    await withdraw(page, "Second try");
    assert.deepEqual(messages(page), ["This upload was already withdrawn."]);
    assert.match(rowOf(page, "gate.csv").textContent, /Withdrawn by ann .*First try/);
  },

  async "the all-adult figures follow uploads and withdrawals on an open dashboard"(lead, watcher) {
    const cells = title => all(rowOf(watcher, title), "td").map(cell => cell.textContent);
    const adults = () => [...cells("All adults, 80% men"), ...cells("All adults, 50% men")];
    const thirty = (code, kg) =>
      Array.from({ length: 30 }, (_, number) => `${code}${kg},${number},${code},${kg}.0\n`).join("");

    // Start from an empty survey.
    const { uploads } = await (await fetch(new URL("/uploads", lead.href))).json();
    for (const { id } of uploads.filter(upload => !upload.withdrawn)) {
      await withdraw(await openTab(new URL(`/reports/${id}`, lead.href).href), "Starting again");
    }
    await becomes(adults, ["–", "Refused: 60 more needed", "–", "Refused: 60 more needed"]);

    await submit(lead, header + thirty("M", 90) + thirty("F", 70));
    await submit(lead, header + thirty("F", 71));
    await becomes(adults, ["86.10 kg", "87 kg", "80.25 kg", "81 kg"]);
    await withdraw(await openNewestReport(watcher), "Faulty");
    await becomes(adults, ["86.00 kg", "86 kg", "80.00 kg", "80 kg"]);
  },

  async "each form sends one request at a time, and works again however that ends"(lead) {
    const endings = {
      answered: response => response,
      "wrong token": () => new Response("", { status: 401 }),
      busy: () => Response.json({ message: "it can't be done now" }, { status: 503 }),
      "not JSON": () => new Response("Bad gateway", { status: 502 }),
      "no answer": () => Promise.reject(new TypeError("lost")),
    };

    await submit(lead, header + man(1));
    await becomes(() => menCounted(lead), 31);
    const report = await openNewestReport(lead);

    // Neither changes the survey, so the withdrawal's form stays on its page.
    const forms = [[lead, () => submit(lead, "no header")], [report, () => withdraw(report, " ")]];
    for (const [tab, press] of forms) {
      for (const [ending, end] of [...Object.entries(endings), ["at last", endings.answered]]) {
        let release, requests = 0;
        const released = new Promise(resolve => (release = resolve));
        tab.deliver = async response => {
          if (!new URL(response.url).pathname.startsWith("/uploads")) return response;
          requests += 1;
          await released;
          return end(response);
        };

        const presses = [press(), press()];
        await becomes(() => requests > 0, true);
        presses.push(press());
        release();
        await Promise.all(presses);
        assert.deepEqual([tab.href, ending, requests], [tab.href, ending, 1]);
      }

      tab.deliver = response => response;
    }
  },

  async "a double click on Upload records one upload, and a later click records another"(lead) {
    const newest = async () => (await (await fetch(new URL("/uploads", lead.href))).json()).uploads;
    const [before] = await newest();
    const log = header + "D1,1,C,30.0\n";
    await Promise.all([submit(lead, log), submit(lead, log)]);
    assert.deepEqual(messages(lead), ["gate.csv: 1 counted, 0 counted before, 0 rejected."]);
    assert.equal((await newest())[1].id, before.id);

    await submit(lead, log);
    assert.deepEqual(messages(lead), ["gate.csv: 0 counted, 1 counted before, 0 rejected."]);
    assert.equal((await newest())[2].id, before.id);
  },
};

await start();
const tabs = [await openTab(`${process.env.URL}/`), await openTab(`${process.env.URL}/`)];
for (const [title, scene] of Object.entries(scenes)) {
  console.log(title);
  await scene(...tabs);
}

await kill();
process.exit(0); // The tabs would go on trying to reconnect.
