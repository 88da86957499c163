# Reviews

## 2027-01-08, of commit 8b00de8

**No bug was found.** Some choices that could hurt a user are listed below for the owner.

⏎ is Enter. Each case starts on a fresh page, and "on No. 9" means after `+⏎1⏎1⏎60⏎`.

### What was tried

All of it was on the built site, in Chromium.

- TICKET.md's eight cases, and 5,127 random steps checked against a separate model written for this
  review. They mixed lines at the allowance's edges, corrections, voiding, closing out, releases, new
  limits, allowances and tubs, parking and reloads. The balance, range, stamp, refusals, amendments
  and the slip's contaminants always agreed.
- Samples of 0.01 and 999.99 kg, numbers of 15 to 19 digits, and long runs of zeros.
- A ticket of 200 lines, and 10,000 tickets on file. Those opened in 0.4 s, and a line took under 0.1 s.
- A killed browser, a frozen tab, and Back after another tab's work, none of which lost anything. A
  reload in the middle of a save makes the browser ask first.
- Saved tickets that are cut short or don't add up, damaged settings, and saves that fail. Each is
  reported, and the failed saves were made once storage worked again.
- Signs after a click on each kind of sheet, the sheets at 1366 by 650, and the slip's print layout.

Not tried: a real printer, speaker or screen reader, or another browser.

### For the owner to decide

1. **A ticket that keeps a higher allowance can go on to use all of it.** TICKET.md gives a new
   allowance to every waiting truck, and README.md makes an exception. On No. 9,
   `/05⏎11⏎1⏎63.3⏎/00⏎` keeps 5.0%, since it's 0.10 kg over. Then `11⏎1⏎6⏎` is written, 2.90 kg over,
   while the plant allows nothing. A closed ticket can likewise be reopened and closed out again by
   its old percentage. Should it be held to what it had already used?
2. **Striking a line out and keying it again can change the grade.** README.md advises that when a
   tub's empty weight was wrong, but the line then counts last. On No. 9, `21⏎4⏎7.7⏎11⏎1⏎57.4⏎` is
   10.5%, Downgrade. `*1⏎0⏎21⏎4⏎7.7⏎` keys the very same reading, and makes it 9.7%, Accept. This
   follows from two choices that you've accepted, the kept empty weight and the order of the tubs.
3. **The route's average counts loads that haven't been sorted.** On No. 9,
   `21⏎4⏎19.4⏎+⏎1⏎2⏎60⏎+⏎1⏎3⏎60⏎/3` gives the earlier loads' film as 15.0%. The only one with any line
   had 30.0%, and the other is a parked truck that counts as 0%. The average is also rounded up twice,
   so loads of 1.01% and 1.11% give 1.2%, and not 1.1%.
4. **A missed buzz during a correction can still write the wrong figure.** The rule covers a refused
   Enter, but not a refused `+`. On No. 9, `21⏎4⏎3.9⏎*0⏎` leaves a correction open. Her keys for a new
   truck, `+⏎14⏎20⏎`, buzz once and then change No. 9 to truck 14, with a 20.00 kg sample.
5. **Voiding a released load by mistake can't be fully undone.** On No. 9,
   `11⏎1⏎57.2⏎/1*0⏎0⏎*0⏎⏎⏎⏎` brings Accept back, but the truck is among the waiting, and its stamp says
   "Driver may go". Only a second release clears it, which puts a new time on the stamp.

You've already accepted these limits, and each still does what README.md says:

- A slip that hits `/` twice. On No. 9, `21⏎4⏎2//7.5⏎` writes 2.50 kg for 27.5, and `21⏎4⏎2//0.5⏎`
  gives all three waiting trucks an allowance of 0.5%.
- A slip with nothing typed. On a stamped ticket, `/` before tub `11` releases the driver, after which
  no new limits or allowance reach it.
- Erasing only a stray sign. On No. 8, `21⏎4⏎0⏎11/-⏎` writes 11.00 kg of film, and rejects the load.
- Two tabs. Lines entered up to 50 ms apart lost one with no warning, and at 200 ms both were kept.
- Damaged settings. `/7` clears the warning, and lines then use the default empty weights.
