#!/usr/bin/env node
// A page test can't make the browser's storage fail, so this does that to the built site in Chromium.
import assert from "node:assert/strict";
import { burst, evaluate, expectSoon, openTab, quit, reload, startAfresh, textsOf, turnTo } from "./chromium.mjs";

// This runs in the page. The IndexedDB calls that are listed in window.name fail, since that
// outlasts a reload and isn't storage.
function rigStorage() {
  const open = indexedDB.open.bind(indexedDB);
  for (const [calls, name] of [[IDBFactory, "open"], [IDBObjectStore, "get"], [IDBObjectStore, "getAll"]]) {
    const real = calls.prototype[name];
    calls.prototype[name] = function (...args) {
      if (window.name.split(" ").includes(name)) throw new DOMException("It's busy.", "UnknownError");
      return real.apply(this, args);
    };
  }

  const answer = (request) => new Promise((resolve) => (request.onsuccess = () => resolve(request.result)));
  window.savedTickets = async () => {
    if (!(await indexedDB.databases()).some((it) => it.name === "stet-files/")) return [];
    const database = await answer(open("stet-files/"));
    const files = await answer(database.transaction("files").objectStore("files").getAll());
    database.close();
    const tickets = await Promise.all(files.map((file) => new Response(file.body).json()));
    return tickets.sort((a, b) => a.number - b.number);
  };
}

const warnings = textsOf("main [role=alert]");
const nothingSaved = "The saved tickets can't be read, so nothing is being saved. Try reloading the page.";
const call = textsOf("main :is(.range b, .stamp strong)");
const savedLines = `savedTickets().then(all => all.map(it => it.number + ":" + it.lines.length).join(" "))`;
const exampleLines = "1:5 2:5 3:4 4:5 5:4 6:5 7:3 8:5";

const setFailing = (calls) => evaluate(`window.name = "${calls}"`);

async function openFreshPage() {
  await startAfresh();
  return openAnotherTab();
}

async function openAnotherTab() {
  const tab = await openTab(`(${rigStorage})()`);
  await expectSoon(`!!document.querySelector("main") && savedTickets().then(all => all.length > 0)`, true);
  return tab;
}

// The storage recovers as soon as the page has opened.
async function reloadFailing(calls) {
  await setFailing(calls);
  await reload();
  await setFailing("");
}

async function newTicketsLeaveOldOnesAlone(calls) {
  await openFreshPage();
  await burst("/8 5 555 60 11 1 58 /1+ 6 666 60 21 4 5 ");
  await expectSoon(savedLines, "9:1 10:1");
  const before = await evaluate("savedTickets()");

  await reloadFailing(calls);
  await expectSoon(textsOf(".stubs button"), "New truck"); // The examples that she removed don't come back.
  await burst("7 777 50 11 1 49.2 ");
  await expectSoon(call, "0.0%,8.0%,Accept");
  const warned = await evaluate(warnings);
  await evaluate(`window.print = () => (window.printed = ${textsOf(".printout .stamp strong")})`);
  await burst("/2 ");
  await expectSoon("window.printed", "Accept");
  await burst("/02 + 8 888 50 21 ");
  await expectSoon(textsOf("[role=textbox]"), "21,,");

  await reload();
  assert.deepEqual(await evaluate("savedTickets()"), before);
  assert.equal(warned, nothingSaved);
  await expectSoon(warnings, "");
  await expectSoon(textsOf("[role=textbox]"), ",,");
  await burst("+ 9 999 50 ");
  await expectSoon(textsOf("main .serial"), "No. 0011");
  await burst("/0");
  await expectSoon(textsOf("[role=textbox]"), "1.0");
}

async function examplesAreNotReset(calls) {
  await openFreshPage();
  await burst("11 1 12.5 ");
  await expectSoon(savedLines, exampleLines.replace("8:5", "8:6"));

  // They show afresh, and can be worked on and removed, but only until the reload.
  await reloadFailing(calls);
  await expectSoon(call, "5.5%,25.2%");
  await burst("/55 11 ");
  await expectSoon(textsOf(".message"), "The limits are 5.0% and 11.0%. Ticket 7's load is rejected.");
  await burst("+7 ");
  await expectSoon(call, "11.3%,65.6%,Reject");
  await burst("/8 /4");
  await expectSoon(textsOf("main .serial"), "0 on file");

  await reload();
  await expectSoon(call, "5.5%,9.7%,Accept");
  await expectSoon(savedLines, exampleLines.replace("8:5", "8:6"));
  await burst("+7 ");
  await expectSoon(call, "11.3%,65.6%");
  await burst("/5");
  await expectSoon(textsOf("[role=textbox]"), "10.0,20.0");
}

async function settingsWorkUntilTheReload() {
  await openFreshPage();
  await reloadFailing("open");
  await burst("/02 /611 3 + 1 1 60 11 1 13 /8 ");
  await expectSoon(textsOf(".stubs b"), "No. 9");
  await expectSoon(textsOf("main .particulars div:nth-child(4) dt"), "Allowance 2.0%");
  await expectSoon(textsOf("main .balance dd"), "10.00 kg,0.00 kg,50.00 kg,60.00 kg");
}

async function damagedSettingsAreReportedToo() {
  await openFreshPage();
  await evaluate(`localStorage["stet-account/:unsent/setup"] = "damaged"`);
  await reloadFailing("open");
  assert.match(await evaluate(warnings), /nothing is being saved.*The saved limits and tubs can't be read/);
}

// Between them, these make every kind of save.
const jobs = [
  "+ 3 333 50 ", "+ 4 444 9 21 4 9 /1", "31 4 .9 ", "*1 0 ", "*0 0 ", "++", "/55 15 ", "/02 ", "/631 .6 ", "/7",
  "/8 ", "+ 5 555 9 21 1 10.35 /9",
];

let seed = 1;
const draw = (count) => (seed = (seed * 48271) % 2147483647) % count;
const shuffled = (items) => items.map((item) => [draw(1e6), item]).sort((a, b) => a[0] - b[0]).map((it) => it[1]);

const everythingSaved = `savedTickets().then(tickets => ({
  tickets, setup: localStorage["stet-account/:unsent/setup"], desk: sessionStorage.desk,
}))`;

// However a tab came to miss some tickets, nothing that she keys there changes what's saved. That
// holds even if another tab's save has since made it read them again.
async function aFailedReadSavesNothing(calls, failsAsItOpens, readsAgain) {
  const [tab, other] = [await openFreshPage(), await openAnotherTab()];
  async function inOtherTab(keys, lastSaved) {
    await turnTo(other);
    await burst(keys);
    await expectSoon(`${savedLines}.then(all => all.split(" ").at(-1))`, lastSaved);
    await turnTo(tab);
  }

  await turnTo(tab);
  await burst("/79");
  await expectSoon(textsOf("[role=textbox]"), "9,,");
  await setFailing(calls);
  await inOtherTab("+ 1 111 60 ", "9:0");
  if (failsAsItOpens) await reload();
  await expectSoon(`${warnings} !== ""`, true);
  await setFailing("");
  if (readsAgain) await inOtherTab("21 4 5 ", "9:1");

  const before = await evaluate(everythingSaved);
  await burst(`x${shuffled(jobs).join("x")}x+ 6 666 50 21 4 `);
  await expectSoon(textsOf("[role=textbox]"), "21,4,");
  const warned = await evaluate(warnings);
  await reload();
  assert.deepEqual(await evaluate(everythingSaved), before);
  assert.equal(warned, nothingSaved);
}

try {
  await settingsWorkUntilTheReload();
  await damagedSettingsAreReportedToo();
  for (const calls of ["open", "get getAll"]) {
    await newTicketsLeaveOldOnesAlone(calls);
    await examplesAreNotReset(calls);
    for (const failsAsItOpens of [true, false]) {
      for (const readsAgain of [false, true]) await aFailedReadSavesNothing(calls, failsAsItOpens, readsAgain);
    }
  }
} finally {
  await quit();
}
