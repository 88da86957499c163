# Reviews

## 2027-01-08, a second review, of commit 3396e09

**Two bugs were found, and the first loses tickets.** Both need a fault in the browser's storage.

⏎ is Enter. Each case starts on a fresh page, in the built site, in Chromium.

### Bugs

1. **If the tickets can't be read as the page opens, new ones are saved over them.**
   - Input: `/8⏎5⏎555⏎60⏎11⏎1⏎58⏎/1+⏎6⏎666⏎60⏎21⏎4⏎5⏎` leaves No. 9 accepted and released, and No. 10
     waiting. Quit the browser. Have another program hold the site's database, by `fcntl.lockf` on
     the profile's `Default/IndexedDB/*/LOCK`. Open the page, and then let go of the lock. Key
     `7⏎777⏎50⏎+⏎8⏎888⏎50⏎`, reload, and key `/4`. Having IndexedDB's `open` or its reads fail only
     while the page opens loses a ticket in the same way.
   - Right answer: trucks 555 and 666 are still on file, whatever becomes of the new two. README.md
     says "A new ticket never replaces an old one", and that no change drops any of a ticket's history.
   - What it did: No. 9 is truck 777 and No. 10 is truck 888. Trucks 555 and 666 are gone, with their
     lines, stamp and release, and nothing says so. Each new truck took one more old ticket. The only
     warning was "This browser can't store tickets, so they'll be lost when the page is closed", yet
     the new tickets were kept. If the examples are still there, they're reset without any key being
     pressed: a line that had been added to No. 8 was lost, and its stamp with it.
2. **Damaged settings aren't reported while any ticket is damaged.**
   - Input: `/621⏎2.4⏎-` makes tub 21 weigh 2.40 kg. Cut two saved texts to 50 characters: the `body`
     of `tickets/3` in IndexedDB's `stet-files/`, and `stet-account/:unsent/setup` in localStorage.
     Reload, and key `+⏎1⏎1⏎60⏎21⏎4⏎7.6⏎11⏎1⏎56.6⏎`.
   - Right answer: a warning about the settings as well as the ticket, as there is when only they are
     damaged. README.md says "Damaged settings are reported". By her own tub, the load is 8.7% to
     11.0%, with no stamp.
   - What it did: it said only "These saved tickets can't be read, and are left out: 3." It took
     1.40 kg off for the tub, and stamped Downgrade at 10.4% to 11.0%. No key clears a damaged ticket,
     so the two faults needn't come together.

### What else was tried

These are things that the first review doesn't list. None showed a bug.

- Tickets, settings and a half-typed line saved by four earlier versions, from 8675f64 to 15a8609, and
  opened by this one. A tab that's still on the old version says that it can't save, and harms nothing.
- A browser killed within a second of reweighing a tub or removing the examples, with keys typed as it
  reopens. Also settings that can't be saved, and an empty list of tubs.
- 4,365 random keys, with slips and arrows among them, typed into two pages. One was reloaded 288
  times, at any point of an entry, and they always showed the same.
- Slips printed straight after a release, a correction or a change of ticket, with no pause.
- Four locales and time zones, dark mode, forced colors, clicks on the pad, eight sizes of window, 39
  tubs and 62 waiting trucks.

Not tried: a real printer, speaker or screen reader, or another browser.

### For the owner to decide

1. **If she forgets to leave the list of tubs, her next line reweighs one.** `/613⏎3.3⏎` stays on the
   list, and `11⏎1⏎12.5⏎` then makes tub 11 weigh 1.00 kg, with the same tick as a line. Its old weight
   isn't shown anywhere, and later lines in that tub are 2.20 kg too heavy.
2. **A half-typed heading waits for the next new truck.** `+⏎14⏎2+++` leaves one behind. Later,
   `+⏎22⏎118⏎60⏎` opens route 14, truck 222, with a 118.00 kg sample, and no buzz.
3. **Once "Your changes couldn't be saved" is dismissed, saves that go on failing say nothing.** Over
   the next 45 seconds a line, a new ticket and a release all looked done. The browser asked before
   the reload, which lost them all.
4. **A slip onto `-` has no buzz,** though it's beside `*` and `+`. `21⏎4⏎27-.5⏎` writes 2.50 kg for 27.5.
5. **A small window hides what she needs, and the pad can't scroll.** After `11⏎1⏎12.5⏎`, the range and
   stamp are off the screen at 911 by 433, as on a small laptop at 150%. The new line and the balance
   are hidden at 1093 by 520, and the message, even a refusal, at 390 by 700.

## 2027-01-08, of commit 8b00de8

**No bug was found.** Some choices that could hurt a user are listed below for the owner.

⏎ is Enter. Each case starts on a fresh page, and "on No. 9" means after `+⏎1⏎1⏎60⏎`.

### What was tried

All of it was on the built site, in Chromium.

- TICKET.md's eight cases, and 5,127 random steps checked against a separate model written for this
  review. They mixed lines at the allowance's edges, corrections, voiding, closing out, releases, new
  limits, allowances and tubs, parking and reloads. The balance, range, stamp, refusals, amendments
  and the slip's contaminants always agreed.
- Samples of 0.01 and 999.99 kg, numbers of 15 to 19 digits, and long runs of zeros.
- A ticket of 200 lines, and 10,000 tickets on file. Those opened in 0.4 s, and a line took under 0.1 s.
- A killed browser, a frozen tab, and Back after another tab's work, none of which lost anything. A
  reload in the middle of a save makes the browser ask first.
- Saved tickets that are cut short or don't add up, damaged settings, and saves that fail. Each is
  reported, and the failed saves were made once storage worked again.
- Signs after a click on each kind of sheet, the sheets at 1366 by 650, and the slip's print layout.

Not tried: a real printer, speaker or screen reader, or another browser.

### For the owner to decide

1. **A ticket that keeps a higher allowance can go on to use all of it.** TICKET.md gives a new
   allowance to every waiting truck, and README.md makes an exception. On No. 9,
   `/05⏎11⏎1⏎63.3⏎/00⏎` keeps 5.0%, since it's 0.10 kg over. Then `11⏎1⏎6⏎` is written, 2.90 kg over,
   while the plant allows nothing. A closed ticket can likewise be reopened and closed out again by
   its old percentage. Should it be held to what it had already used?
2. **Striking a line out and keying it again can change the grade.** README.md advises that when a
   tub's empty weight was wrong, but the line then counts last. On No. 9, `21⏎4⏎7.7⏎11⏎1⏎57.4⏎` is
   10.5%, Downgrade. `*1⏎0⏎21⏎4⏎7.7⏎` keys the very same reading, and makes it 9.7%, Accept. This
   follows from two choices that you've accepted, the kept empty weight and the order of the tubs.
3. **The route's average counts loads that haven't been sorted.** On No. 9,
   `21⏎4⏎19.4⏎+⏎1⏎2⏎60⏎+⏎1⏎3⏎60⏎/3` gives the earlier loads' film as 15.0%. The only one with any line
   had 30.0%, and the other is a parked truck that counts as 0%. The average is also rounded up twice,
   so loads of 1.01% and 1.11% give 1.2%, and not 1.1%.
4. **A missed buzz during a correction can still write the wrong figure.** The rule covers a refused
   Enter, but not a refused `+`. On No. 9, `21⏎4⏎3.9⏎*0⏎` leaves a correction open. Her keys for a new
   truck, `+⏎14⏎20⏎`, buzz once and then change No. 9 to truck 14, with a 20.00 kg sample.
5. **Voiding a released load by mistake can't be fully undone.** On No. 9,
   `11⏎1⏎57.2⏎/1*0⏎0⏎*0⏎⏎⏎⏎` brings Accept back, but the truck is among the waiting, and its stamp says
   "Driver may go". Only a second release clears it, which puts a new time on the stamp.

You've already accepted these limits, and each still does what README.md says:

- A slip that hits `/` twice. On No. 9, `21⏎4⏎2//7.5⏎` writes 2.50 kg for 27.5, and `21⏎4⏎2//0.5⏎`
  gives all three waiting trucks an allowance of 0.5%.
- A slip with nothing typed. On a stamped ticket, `/` before tub `11` releases the driver, after which
  no new limits or allowance reach it.
- Erasing only a stray sign. On No. 8, `21⏎4⏎0⏎11/-⏎` writes 11.00 kg of film, and rejects the load.
- Two tabs. Lines entered up to 50 ms apart lost one with no warning, and at 200 ms both were kept.
- Damaged settings. `/7` clears the warning, and lines then use the default empty weights.
