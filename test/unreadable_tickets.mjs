#!/usr/bin/env node
// A page test can't make the browser's storage fail, so this does that to the built site in Chromium.
import assert from "node:assert/strict";
import { burst, evaluate, expectSoon, openTab, quit, reload, startAfresh, textsOf } from "./chromium.mjs";

// This runs in the page. The IndexedDB calls that are listed in window.name fail, since that
// outlasts a reload and isn't storage.
function rigStorage() {
  const open = indexedDB.open.bind(indexedDB);
  for (const [calls, name] of [[IDBFactory, "open"], [IDBObjectStore, "get"], [IDBObjectStore, "getAll"]]) {
    const real = calls.prototype[name];
    calls.prototype[name] = function (...args) {
      if (window.name.split(" ").includes(name)) throw new DOMException("It's busy.", "UnknownError");
      return real.apply(this, args);
    };
  }

  const answer = (request) => new Promise((resolve) => (request.onsuccess = () => resolve(request.result)));
  window.savedTickets = async () => {
    if (!(await indexedDB.databases()).some((it) => it.name === "stet-files/")) return [];
    const database = await answer(open("stet-files/"));
    const files = await answer(database.transaction("files").objectStore("files").getAll());
    database.close();
    const tickets = await Promise.all(files.map((file) => new Response(file.body).json()));
    return tickets.sort((a, b) => a.number - b.number);
  };
}

const warnings = textsOf("main [role=alert]");
const nothingSaved = "The saved tickets can't be read, so nothing is being saved. Try reloading the page.";
const call = textsOf("main :is(.range b, .stamp strong)");
const savedLines = `savedTickets().then(all => all.map(it => it.number + ":" + it.lines.length).join(" "))`;
const exampleLines = "1:5 2:5 3:4 4:5 5:4 6:5 7:3 8:5";

const setFailing = (calls) => evaluate(`window.name = "${calls}"`);

async function openFreshPage() {
  await startAfresh();
  await openTab(`(${rigStorage})()`);
  await expectSoon(`window.savedTickets && ${savedLines}`, exampleLines);
}

// The storage recovers as soon as the page has opened.
async function reloadFailing(calls) {
  await setFailing(calls);
  await reload();
  await setFailing("");
}

async function newTicketsLeaveOldOnesAlone(calls) {
  await openFreshPage();
  await burst("/8 5 555 60 11 1 58 /1+ 6 666 60 21 4 5 ");
  await expectSoon(savedLines, "9:1 10:1");
  const before = await evaluate("savedTickets()");

  await reloadFailing(calls);
  await burst("7 777 50 11 1 49.2 ");
  await expectSoon(call, "0.0%,8.0%,Accept");
  const warned = await evaluate(warnings);
  await evaluate(`window.print = () => (window.printed = ${textsOf(".printout .stamp strong")})`);
  await burst("/2 ");
  await expectSoon("window.printed", "Accept");
  await burst("/02 + 8 888 50 21 ");
  await expectSoon(textsOf("[role=textbox]"), "21,,");

  await reload();
  assert.deepEqual(await evaluate("savedTickets()"), before);
  assert.equal(warned, nothingSaved);
  await expectSoon(warnings, "");
  await expectSoon(textsOf("[role=textbox]"), ",,");
  await burst("+ 9 999 50 ");
  await expectSoon(textsOf("main .serial"), "No. 0011");
  await burst("/0");
  await expectSoon(textsOf("[role=textbox]"), "1.0");
}

async function examplesAreNotReset(calls) {
  await openFreshPage();
  await burst("11 1 12.5 ");
  await expectSoon(savedLines, exampleLines.replace("8:5", "8:6"));
  await reloadFailing(calls);
  await reload();
  await expectSoon(call, "5.5%,9.7%,Accept");
  await expectSoon(savedLines, exampleLines.replace("8:5", "8:6"));
}

try {
  for (const calls of ["open", "get getAll"]) {
    await newTicketsLeaveOldOnesAlone(calls);
    await examplesAreNotReset(calls);
  }
} finally {
  await quit();
}
