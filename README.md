# Load Sample Ticket

A sheet for weighing a sorted recycling sample, worked with one hand on the number pad. Its main
figure is a range: the contamination if all that's unsorted proves clean, and if it all proves dirty.
Once that lies within accept, downgrade or reject, a stamp lands and the driver can go.

It's a web page with no server, written in Stet. Stet's pages are experimental, and this one has
been tried only in Chromium, with no real printer, speaker or screen reader.

    stet run --watch        # serves it, and prints its address
    stet prove --thorough
    stet test --thorough --scripts    # needs Node 22.15 and Chromium
    stet release            # writes the site to site/dist

## Using it

The page opens on an example that's one tub from its stamp. Key `11` Enter `1` Enter `12.5` Enter:
that's the tub, the material and the scale reading. The pad on the screen shows each material's key.

| Keys | What they do |
|-|-|
| Enter | Goes to the next box, and writes the line after the last |
| `-` | Erases a key. With nothing to erase, it goes back |
| `*` line Enter | Corrects a line, or the last one if you key no number. Tub `0` strikes it out |
| `*` `0` Enter | Corrects the route, truck and sample. Route `0` voids the ticket |
| `+` Enter | Parks the ticket, half-typed line and all, for a new truck |
| `+` `+` | Goes to the next truck that's waiting |
| `+` number Enter | Brings out any ticket |
| `/1` `/2` | Releases the driver; prints the slip, with the three worst contaminants |
| `/3` `/4` | Compares the route's earlier loads; lists all tickets |
| `/5` `/6` | Sets the limits, which start at 10% and 20%; sets the tubs' empty weights |
| `/7` `/8` | Turns the sound off or on; removes the examples |
| `/9` | Closes out a sample that ends a little short, or reopens one that's closed |
| `/0` | Sets the allowance for new tickets and waiting trucks, which starts at 1.0% |

Backspace, Tab, Escape and the left and right arrows work too, and Num Lock may be off.

**A stray sign.** While a box on the screen holds something that she typed, `/`, `*` and `+` land in
the current box as a digit would, with a buzz, and Enter won't accept the entry. She erases the sign,
or presses it again, which takes it out and does its usual work. So with a line half typed, `//1`
releases the driver and `++7` Enter brings out No. 7. Text that the page filled in isn't her typing,
and a click on a stub or a menu command needs no second one. The hints, the pad and the menu show
the presses that work just then.

**A missed buzz.** Keys typed after a refused entry still land. But once she has added any, Enter
refuses that entry until she has erased something since the last refusal, and Escape clears it. This
goes for every entry that saves something, and outlasts parking and a reload. An entry that she
hasn't added to can be tried again with a bare Enter. A sign pressed twice neither adds nor erases.
During a correction, a refused `+` or menu command counts as a refused Enter does, and so does a refused
click on a stub or the menu. A `+` that only lands in a box is a stray sign, and counts at its second press.
So what she types between the two presses isn't counted as added to a refused entry.

**The allowance.** Tubs rarely add up to the sample exactly, so a ticket allows a share of its sample
either way: from 0 to 5.0%, with one decimal at most. It shows that in kilograms, rounded down, which
follow a corrected sample. The examples start with 1.0%, and so do tickets that were saved before there
was an allowance.

**A new allowance.** `/0` also gives it to each ticket that isn't void and whose driver has never been
released, examples included, and says how many that changed. The old percentage stays on the ticket and
slip, struck through. No line, total or stamp changes. A void ticket gets the plant's allowance as it's
brought back, and that correction is judged by it. Once a driver has been released, nothing changes
that load's percentage, even if a correction reopens it.

**One exception.** No ticket may be over, or written off as lost, by more than its allowance. So one
that's already over or closed out by more than a lower allowance would permit keeps the percentage that
it has, and the message names it. So does such a void ticket, if it's brought back with the same sample.
Such a ticket may use all of the percentage that it kept.

**A little over.** A line or a correction fits unless the standing lines would weigh more than the
sample plus its allowance. Lines count in the order of their numbers until the sample is used up, so
the last may count for part of their net weight, or none. That's worked out afresh after a correction.
The balance, range, stamp, worst contaminants and comparison all go by what the lines count for. The
ticket and the slip show what's over beside the allowance.

**A little short.** When her table is bare, `/9` writes all that's unsorted on a row, "Lost in
sorting". That counts as sorted and is no contaminant, so the range closes on its low end and there's
a stamp. It's refused with nothing unsorted or more than the allowance, on a void ticket and during a
correction. The page never closes out by itself, and closing out releases no driver. A closed ticket
takes no new lines until `/9` reopens it, which strikes the loss through. A correction that changes a
line's net weight or the sample reopens it too, if it's written. Other corrections, new limits and
voiding leave it closed. Reopening withdraws the stamp only if the result then differs.

**When the tickets can't be read.** If that happens as the page opens, nothing is saved until it's
reloaded, not even a setting or a half-typed line. She can still weigh, stamp and print, under a warning
that says so. The same goes if an open page later fails to read them, as after another tab's save.
While nothing is being saved, the examples show afresh, unless she had removed them.

## The rules that it keeps

These are proved of the code in site/src/rules, for every input. Of a ticket:

- Sorted weight, loss included, plus unsorted equals the sample. A line counts as its reading less its
  empty tub, up to what the earlier lines have left of the sample. A struck one counts for nothing.
- It's never over, or written off as lost, by more than its own allowance, and never both. That
  allowance may be higher than the plant's.
- Once its driver has been released, its allowance stays at the same percentage, even if a correction
  reopens it. Its contamination can still change.
- The range runs from the contaminants found to those plus all that's unsorted. Every material but
  glass, paper, bottles and cans is a contaminant, and lost weight isn't one.
- A stamp is the grade that the sample would get however the rest of the pile turned out. If a ticket
  that isn't void has no stamp, the pile really could go two ways.
- Neither a new line nor closing out moves a stamp that has landed. Closing out always leaves a stamp.
- What each grade "needs" is exactly what would settle it, and one that's "ruled out" can't be reached.
- No change drops any of its history: its earlier lines, headings, limits and allowances, withdrawn
  stamps, losses and void marks.
- Its list of lines has one row for each version of a line, and one for each loss. Those that no
  longer stand are marked as struck.
- If a change moves the stamp, the old one is listed as withdrawn, and otherwise none is. A ticket is
  marked released only while it has the stamp that it was released on.
- The list of contaminants has each one that counts, once, with all that it counts for, heaviest first.
- A real load is compared with all of its route's earlier ones, sorted or not, apart from examples
  and void tickets.
- An average of loads goes only by those that have a stamp: all that they count of a material, as a share
  of their samples added together, rounded up once. A load with no stamp never moves it, and there's no
  average exactly when none has one. That the sheet averages the route's earlier loads, and says how
  many, is only tested.

Of each key:

- A digit or a point lands in the current box, after what was typed there, unless it picks a command
  from the open menu. In a new line or ticket, an Enter before the last changes no text.
- While a box on the screen holds her typing, `/`, `*` or `+` lands in the same way, unless the current
  box ends in that sign. It saves nothing, opens no menu, and turns to no other ticket or line.
- No Enter accepts an entry that has a sign in any box.
- Once Enter has refused an entry that saves something, and she has added a digit or a point, no Enter
  accepts it until she has erased something or dropped it. Parking the line doesn't lift that. During a
  correction, the same goes after a refused `+`, command or click.
- The last Enter adds one line to the ticket that's out: the tub, material and reading in the boxes,
  less that tub's empty weight. It's refused exactly when a box is wrong, the net weight doesn't fit,
  she has to erase first, or the ticket is closed, void or no longer on file. Once the line is
  written, the boxes are empty.
- A new ticket, a corrected line and a corrected heading likewise get just what's in the boxes. They're
  refused only if that's impossible, she has to erase first, or the line is on a void ticket.
- A correction opens on the line that she numbered. Once it's written, it reopens a closed ticket
  exactly when it changes a net weight or the sample.
- A refused key saves nothing, and leaves her typing alone, apart from a sign that it adds or takes out.
- A half-typed line outlasts parking, corrections and the menu, and comes back as she left it, less
  the sign that she pressed twice.
- The menu's `1` releases the driver exactly when there's a stamp, no release yet and no correction
  under way.
- The menu's `9` reopens a closed ticket, and closes out an open one exactly when something is unsorted
  and that's within the allowance. It does neither on a void ticket or during a correction. No line,
  correction, release or change of limits closes one out.
- A new ticket gets the plant's allowance, which can be changed only in the box that `/0` opens.
- A new allowance goes to every ticket that isn't void and whose driver has never been released, unless
  it has that allowance already, or is over or closed out by more. It goes to no others. The old
  percentage is kept as struck, and no line, total, stamp or anything else on the ticket changes.
- A void ticket whose driver has never been released gets the plant's allowance as it's brought back,
  and is judged by it, unless it keeps its sample and is already over or closed out by more. No other
  key changes the percentage that a ticket allows.
- A key changes only the ticket that's out, unless it sets the limits or the allowance, or removes the
  examples. A new ticket never takes the number of one that the page has read, or found damaged.
- New limits go to every ticket that isn't void and whose driver has never been released, and leave
  its lines, loss and heading alone. A void one gets them if it's brought back. Once a driver has
  been released, no key changes that load's limits, even if a correction reopens it.
- No key adds, drops or reweighs a tub, other than the one whose code she has keyed on their list.
- Any key that writes a ticket or a setting, a tub included, brings her back to the boxes for a line or a
  new ticket. After a setting, the same ticket is out.

For the limits, the allowance and the tubs, what's proved is how far a change reaches once it's
accepted. That a valid entry is accepted, and sets the figure that she keyed, is only tested.

The proofs stop where the rules hand back a ticket to save or a figure to draw. They assume that the
rules are given the latest tickets, and that nothing else has altered the half-typed lines. They say
nothing of a key that panics. A few small helpers, such as `kilos` and `Field.typed`, serve both the
claims and the code, and are only tested.

The compiler checks that no handler files a ticket or changes the settings, except by way of
`station.carry_out` or in adding the examples.

These are checked as the page runs:

- A saved ticket that doesn't add up is reported and left out. Damaged settings are reported, and
  give way to the defaults. Each of these has a warning of its own, whatever else is wrong.
- An index or a range that isn't proved is guarded. A failure ends just that key, or blanks that view.

These are only tested:

- That each key reaches the rules with the right meaning, and that what they hand back is saved and
  read back, in one tab or two. test/fast_typing.mjs sends the built site some 400 keys with no pause,
  lines and slips before its tickets have loaded, and each digit with Num Lock off, wherever the focus
  is. Keys that are pressed before the page's script starts, or in the print dialog, never reach it.
- That no ticket on file is replaced or reset because the page couldn't read it.
  test/unreadable_tickets.mjs makes reads fail in the built site, and compares what's saved afterward.
- Erasing, Escape, the arrows, held keys, and which ticket `+` brings out.
- That a sign's second press does its usual work, and puts back any text of the page's that it covered.
- That an entry which she has just begun isn't marked as refused.
- What a correction's boxes start with, and that those she leaves alone follow another tab's changes.
- That in a correction or a setting, an Enter before the last only moves to the next box.
- That tickets and settings from before there was an allowance still open, with 1.0%, and that later
  ones open with the percentage that they were saved with.
- That removing the examples spares her own tickets and settings, and that their numbers aren't used
  again.
- Whole sessions: generated key sequences are compared with a plain model of two tickets.
- All that's drawn or printed, the strike-through included, the order of the rows, what a row says that
  it counts for, the comparison's figures, the wording and figures of messages,
  warnings and hints, and which sound is asked for.

## Smaller rules

- Weights are kilograms with two decimals, up to 999.99. A finer reading is refused and not rounded,
  and so is one that's no heavier than its empty tub.
- Zeros after the last decimal don't make a figure finer, so an allowance of `1.50` is 1.5%.
- A ticket that kept its percentage goes on by that one, even once a correction has made the plant's
  fit. `/0` and a bare Enter offers the plant's again, to every waiting truck that lacks it.
- A loss has no line number, so `*` can't pick it. Its row stays under the line that it followed.
- With no stamp, the hint offers closing out whenever that would work, unless she has an entry to
  mend or has turned to another sheet.
- A load that's exactly on a limit gets the better grade. Percentages are rounded up, so that the
  figure always agrees with the stamp. Each grade has a third of the gauge, so its scale is uneven.
- Only digits, the point and erasing repeat when they're held, and only until they close a menu or sheet.
- With the menu open, `/`, `-` or Escape just closes it. Any other key that isn't on the menu
  closes it and does its usual work, except that Enter won't print or remove the examples. The menu
  takes the boxes off the screen, so there `*` and `+` work at one press.
- A sign replaces text that the page filled in, as a digit does. Pressing it again puts that text back.
- After a refusal, typing over the page's text counts as adding. Erasing a sign with `-` counts as
  erasing, but a `-` that only steps back a box or closes the menu doesn't.
- A correction has to be finished or dropped before she parks the ticket or runs a menu command. It
  begins once she has picked its line.
- New limits apply to waiting trucks, and the old ones stay on their tickets, struck through. Released
  loads keep their limits.
- Saving a tub, or taking one off, leaves their list. The message gives its old weight, if it had one.
- A line keeps the empty weight that it was written with, even through a correction, unless that
  changes its tub. If the list of tubs was wrong, she strikes the line out and keys a new one.
- If a correction reopens a load whose driver has gone, the stamp is withdrawn, the ticket says when
  the driver was released on it, and it goes back among the waiting trucks.
- A released ticket can still be sorted further. The slip and the comparison count what was found, as
  a share of the whole sample, so a load that was called early may hold more.
- The comparison says how many loads its average is of. With none, even on a route's first load, it says
  that there's no average yet, and shows this load's figures alone. Its table and its count of earlier
  loads include those with no stamp.

## Limits

- With nothing typed, a slip onto `/`, `*` or `+` can't be told from a command, so one press runs it.
  The same goes for a slip that hits one sign twice.
- A slip onto `-` erases with no buzz.
- Erasing anything counts as having looked. The page can't tell whether she erased the right keys.
- Within the allowance, the order of the last tubs can decide a borderline load.
- A line that's struck out and keyed again counts last.
- A released load that's voided and brought back is waiting again.
- A half-typed heading waits for the next new truck.
- A window smaller than 1366 by 650 may hide part of the sheet.
- The page can't tell whether her table is really bare. Whatever she closes out counts as no contaminant.
- The page is for one person. Tabs share the tickets, but if two change one ticket or open a new one
  at almost the same moment, one save is lost with no warning. That happened at 50 ms apart, and not
  at 200 ms.
- Tickets are kept in this browser only, with no export. A half-typed line outlasts a reload, but is
  lost when its tab is closed.
- Once the notice of a failed save is dismissed, further failures are silent.
- A ticket opened while nothing is being saved may repeat an old number.
- The warning about damaged settings goes when she next saves any setting, even the sound.

## The code

site/src/rules has no vars or views. Start at desk.stet, which turns a key into a change, and
ticket.stet. station.stet carries changes out, cabinet.stet saves them, and views/ draws them.
hints.stet words the hints from the desk as it stands.
keyed.stet and promises.stet define the terms of the desk's claims. They repeat some of the code on
purpose, so that one slip can't change both.

Of Stet's parts it uses the look, extra/data_table and icons. It leaves these:

- dialog, menus, combobox and data_table's grid move the focus or need the arrow keys. Here one
  handler takes every key in order, whatever has the focus, which is also why the boxes aren't inputs.
- tabs, while it has the focus, takes the pad's 1, 4, 6 and 7 for its own keys if Num Lock is off.
- shortcuts names keys by what they type, so `/1` would fail with Num Lock off.
- toasts show in a corner, and a refusal belongs beside the typing until that's mended.
