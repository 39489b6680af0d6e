// A stand-in for a browser, with only what the pages' scripts use. It builds its elements from the
// page that the server sends, so a script finds nothing that a real page wouldn't have.
import assert from "node:assert/strict";
import { setTimeout as sleep } from "node:timers/promises";
import vm from "node:vm";

class Element {
  children = [];
  listeners = {};
  value = "";

  constructor(tag, attributes = {}, parent = null) {
    Object.assign(this, { tag, attributes, parent });
  }

  get textContent() {
    return this.children.map(child => child.textContent).join("");
  }

  set textContent(text) {
    this.children = [{ textContent: text }];
  }

  getAttribute(name) {
    return this.attributes[name] ?? null;
  }

  descendants() {
    const elements = this.children.filter(child => child instanceof Element);
    return elements.flatMap(child => [child, ...child.descendants()]);
  }

  getElementById(id) {
    return this.descendants().find(element => element.attributes.id === id) ?? null;
  }

  replaceWith(other) {
    this.parent.children[this.parent.children.indexOf(this)] = other;
    other.parent = this.parent;
  }

  addEventListener(type, listener) {
    this.listeners[type] = listener;
  }
}

// This only reads HTML as the server writes it, with quoted values and every element closed.
function parseHtml(html) {
  const document = new Element("document");
  let open = document;
  for (const [, slash, tag, rest, text] of html.matchAll(/<(\/?)(!?\w+)([^>]*)>|([^<]+)/g)) {
    if (text) {
      open.children.push({ textContent: text });
    } else if (slash) {
      assert.equal(tag, open.tag, "the page closes an element that isn't open");
      open = open.parent;
    } else {
      const pairs = [...rest.matchAll(/([\w-]+)(?:=(["'])(.*?)\2)?/g)];
      const attributes = Object.fromEntries(pairs.map(([, name, , value]) => [name, value ?? ""]));
      const element = new Element(tag, attributes, open);
      open.children.push(element);
      if (!["!doctype", "meta", "input"].includes(tag)) open = element;
    }
  }
  return document;
}

// Fails if the page's security policy would stop a browser from using the page's own server.
function checkPolicy(response, directive) {
  const policy = response.headers.get("content-security-policy") ?? "";
  const sourcesFor = name => policy.match(new RegExp(`(?:^|; *)${name} ([^;]*)`))?.[1];
  const sources = sourcesFor(directive) ?? sourcesFor("default-src") ?? "'self'";
  assert.ok(sources.includes("'self'"), `the page's policy blocks ${directive}: ${policy}`);
}

class PageFormData extends FormData {
  constructor(form) {
    super();
    assert.equal(form.tag, "form");
    for (const { attributes, value } of form.descendants()) {
      if (attributes.name) this.append(attributes.name, value);
    }
  }
}

// A tab's timers. A short one runs 30 times as fast, so that a retry comes sooner. A long one runs in
// real time, as the server's do, but a test can skip ahead.
class Timers {
  #pending = new Set();

  set = (action, ms) => {
    const timer = { action, due: Date.now() + (ms < 10_000 ? ms / 30 : ms) };
    this.#start(timer);
    return timer;
  };

  clear = timer => {
    if (this.#pending.delete(timer)) clearTimeout(timer.id);
  };

  skip(ms) {
    for (const timer of [...this.#pending]) {
      this.clear(timer);
      timer.due -= ms;
      this.#start(timer);
    }
  }

  #start(timer) {
    const fire = () => this.#pending.delete(timer) && timer.action();
    this.#pending.add(timer);
    timer.id = setTimeout(fire, Math.max(timer.due - Date.now(), 0));
  }
}

function unlessAborted(promise, signal) {
  return new Promise((resolve, reject) => {
    signal?.addEventListener("abort", () => reject(signal.reason));
    promise.then(resolve, reject);
  });
}

// A browser's tabs share six connections to a server, and each open stream holds one of them.
const tabs = [];
const hasConnection = () => tabs.flatMap(tab => [...tab.streams]).length < 6;

// The script's `fetch`. Aborting it works as in a browser, whatever the tab's `deliver` does.
async function fetchFor(tab, path, options = {}) {
  const { signal } = options;
  const url = new URL(path, tab.href);
  const headers = { origin: url.origin, "sec-fetch-site": "same-origin", ...options.headers };
  while (!hasConnection() && !signal?.aborted) await sleep(10);
  const sent = fetch(url, { ...options, headers });
  const response = await unlessAborted(sent.then(answer => tab.deliver(answer)), signal);

  const stream = { chunks: 0 };
  const transform = (chunk, out) => {
    stream.chunks += 1;
    out.enqueue(chunk);
  };
  const body = new TransformStream({ transform }, {}, { highWaterMark: Infinity });
  if (isStream(response)) tab.streams.add(stream);
  const forget = () => tab.streams.delete(stream);
  response.body.pipeTo(body.writable, { signal }).then(forget, forget);
  return new Response(body.readable, response);
}

export const isStream = response => response.headers.get("content-type") === "text/event-stream";

// Loads a page and runs its script. A test may set the tab's `deliver`, to delay or replace the
// responses that the script fetches, and its `confirm`, to answer the script's questions.
export async function openTab(href) {
  const response = await fetch(href);
  checkPolicy(response, "script-src");
  checkPolicy(response, "connect-src");
  const document = parseHtml(await response.text());
  const tab = { href, document, streams: new Set(), timers: new Timers(), deliver: it => it };
  tabs.push(tab);

  document.hidden = false;
  tab.setHidden = hidden => {
    document.hidden = hidden;
    document.listeners.visibilitychange?.();
  };

  const globals = {
    document,
    location: { href },
    confirm: question => tab.confirm(question),
    AbortController,
    TextDecoderStream,
    FormData: PageFormData,
    DOMParser: class {
      parseFromString = parseHtml;
    },
    setTimeout: tab.timers.set,
    clearTimeout: tab.timers.clear,
    fetch: (path, options) => fetchFor(tab, path, options),
  };

  const { src } = document.descendants().find(element => element.tag === "script").attributes;
  const script = await fetch(new URL(src, href));
  assert.match(script.headers.get("content-type"), /^text\/javascript/);
  vm.runInNewContext(`"use strict"; ${await script.text()}`, globals, src);
  return tab;
}
