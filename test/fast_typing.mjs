#!/usr/bin/env node
// A page test lets the page settle after each key, so it can't show that fast typing is safe.
// This sends keys to the built site in Chromium with no pause at all.
import { burst, evaluate, expectSoon, namesOf, openTab, quit, send, textsOf } from "./chromium.mjs";

// What the pad's keys are called with Num Lock off.
const unlocked = {
  Numpad0: "Insert", Numpad1: "End", Numpad2: "ArrowDown", Numpad3: "PageDown", Numpad4: "ArrowLeft",
  Numpad5: "Clear", Numpad6: "ArrowRight", Numpad7: "Home", Numpad8: "ArrowUp", Numpad9: "PageUp",
  NumpadDecimal: "Delete", NumpadDivide: "/", NumpadEnter: "Enter",
};

function burstUnlocked(keys) {
  const codes = [...keys].map((key) => `Numpad${{ ".": "Decimal", "/": "Divide", " ": "Enter" }[key] ?? key}`);
  return Promise.all(codes.map((code) => send("Input.dispatchKeyEvent", { type: "keyDown", code, key: unlocked[code] })));
}

// This runs in the page. It types some keys the moment that the page is first drawn, before the
// tickets are read, and the rest as soon as they have been.
function typeAhead(earlyKeys, laterKeys) {
  window.printed = [];
  window.print = () => {
    const parts = document.querySelectorAll(".printout :is(.serial, .stamp strong)");
    window.printed.push([...parts].map((part) => part.textContent).join(" "));
  };

  function onceDrawn(selector, act) {
    new MutationObserver((_, observer) => {
      if (!document.querySelector(selector)) return;
      observer.disconnect();
      act();
    }).observe(document, { childList: true, subtree: true });
  }

  const press = (key) => document.body.dispatchEvent(new KeyboardEvent("keydown", { key, bubbles: true }));
  onceDrawn(".bench", () => {
    window.wasEarly = !document.querySelector("main");
    earlyKeys.forEach(press);
  });

  // Each has a task of its own, as a real key does.
  onceDrawn("main", () => laterKeys.forEach((key) => setTimeout(press, 0, key)));
}

async function openTyping(earlyKeys, laterKeys = "") {
  await openTab(`(${typeAhead})(...${JSON.stringify([earlyKeys, laterKeys].map(namesOf))})`);
  await expectSoon("window.wasEarly", true);
}

try {
  await openTyping("11 1 12.5 ");
  await expectSoon(textsOf("main .balance dd"), "54.20 kg,3.25 kg,2.55 kg,60.00 kg");

  // A new truck, 40 tubs, a visit to another ticket in the middle of a line, and a correction that
  // is refused and then mended.
  await burst(`+ 5 300 80 ${"21 1 4.65 31 4 .7 ".repeat(20)}22 5 1++8 /1+9 1.35 *1   5.65 `);
  await expectSoon(textsOf("main .balance dd"), "65.00 kg,15.00 kg,0.00 kg,80.00 kg");
  await expectSoon(textsOf("[role=textbox]"), "21,1,5.65");
  await burst("----3.65 /2 ");
  await expectSoon(textsOf("main .balance dd"), "64.00 kg,15.00 kg,1.00 kg,80.00 kg");
  await expectSoon(textsOf("main .stamp strong"), "Downgrade");
  await expectSoon("window.printed.join()", "No. 0009 Downgrade");

  // Only a real browser shows whether the styles leave the line through each kind of correction.
  await burst("*0   99 ");
  for (const part of [".lines", ".particulars", ".amendments"]) {
    await expectSoon(`getComputedStyle(document.querySelector("${part} del")).textDecorationLine`, "line-through");
  }

  // 5/.5 and Enter, as the pad sends them with Num Lock off. The / is a slip of the finger.
  await burst("+ 5 301 60 21 4 ");
  await burstUnlocked("5/.5 ");
  await expectSoon(textsOf("[role=textbox]"), "21,4,5/.5");
  await burst("---");
  await burstUnlocked(".5 ");
  await expectSoon(textsOf("main .balance dd"), "0.00 kg,4.10 kg,55.90 kg,60.00 kg");

  // A click on the stub of the ticket that's out gives it the focus. The pad's 1 is then also End.
  await evaluate(`document.querySelector(".stubs [aria-current=true]").focus()`);
  await burstUnlocked("11 1 12.5 ");
  await expectSoon(textsOf("main .balance dd"), "9.30 kg,4.10 kg,46.60 kg,60.00 kg");

  // Whatever part of whichever sheet has the focus, each digit lands in the box.
  const focusable = `document.querySelectorAll("main :is(button, a, input, [tabindex]), aside button:first-child")`;
  const cursorBox = textsOf(".has-cursor [role=textbox]");
  for (const sheet of ["", "/3", "/4", "/6"]) {
    await burst(sheet);
    for (let at = 0; at < (await evaluate(`${focusable}.length`)); at++) {
      for (const key of "0123456789.") {
        await evaluate(`${focusable}[${at}].focus()`);
        await burstUnlocked(key);
      }

      await expectSoon(cursorBox, "0123456789.");
      await burst("-".repeat(11));
    }
  }

  // A new allowance, and a sample that's closed out, reopened and then a little over.
  await burst("/02 + 5 302 60 21 4 7.2 11 1 56.2 /9");
  await expectSoon(textsOf("main .balance dd"), "53.00 kg,5.80 kg,1.20 kg,0.00 kg,60.00 kg");
  await burstUnlocked("31 5 2.85 //9 ");
  await expectSoon(textsOf("main .balance dd"), "53.00 kg,7.00 kg,0.00 kg,60.00 kg");
  await expectSoon(textsOf(".lines del"), "Lost in sorting,1.20");

  // It's 1.20 kg over, so it takes each of these allowances but 1.9%.
  await burst("/03 /02.2 /01.9 /02.5 ");
  await expectSoon(textsOf("main .amendments li:nth-last-child(-n+2)"), "Allowance 3.0%,Allowance 2.2%");

  // She asks for a slip and turns to another truck, all before the tickets have loaded.
  await openTyping("+6 /2 +7 ");
  await expectSoon("window.printed.join()", "No. 0006 Reject");

  // Wherever in her typing the page becomes ready, the keys count in order, and each slip is of
  // the ticket as it stood when she asked.
  const session = "+4 /2 * 0 /2 *    /2 + 14";
  for (const early of [0, 6, 8, 13, 21, session.length]) {
    await openTyping(session.slice(0, early), session.slice(early));
    await expectSoon("window.printed.join()", "No. 0004 Downgrade,No. 0004,No. 0004 Downgrade");
    await expectSoon(textsOf("[role=textbox]"), "14,,");
  }
} finally {
  await quit();
}
