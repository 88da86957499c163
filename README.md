# Load Sample Ticket

This page is for the quality checker at a recycling plant, who is called "she" below. While a
truck's driver waits, she takes a sample of its load, sorts that into tubs by material, and weighs
each tub. She keys the weights onto the truck's *ticket*, with one hand on the number pad.

The ticket's main figure is a *range*: the sample's contamination if all that's still unsorted
proves clean, and if it all proves dirty. The plant's two *limits* divide contamination into three
grades, which are accept, downgrade and reject. As soon as the range lies within one grade, the page
puts that grade's *stamp* on the ticket. She can then *release* the driver, and print a *slip* for
the driver to take.

## Running it

It's a web page with no server, written in Stet. Stet's pages are experimental, and this one has
been tried only in Chromium, with no real printer, speaker or screen reader.

    stet run --watch                  # serves it, and prints its address
    stet prove --thorough             # proves the claims
    stet test --thorough --scripts    # needs Node 22.15 and Chromium
    stet release                      # writes the site to site/dist

## One truck, from its heading to its slip

The page starts with eight example tickets, and has No. 8 *out*, which means on the screen. Open it
for the first time, and press these keys, where ⏎ is Enter. A *heading* is a route, a truck and the
sample's weight. Each *line* is a tub's code, its material and the scale reading, and the pad on the
screen shows each material's key.

| Keys | What she does | What the page shows |
|-|-|-|
| `+⏎` | She turns to a new truck. | The boxes are headed "New ticket". |
| `14⏎300⏎60⏎` | Truck 300 has come from route 14, and its sample weighs 60 kg. | It says "Ticket 9 is open, with 60.00 kg to sort." The range is 0.0% to 100.0%. |
| `11⏎1⏎33.2⏎` | She weighs tub 11, which holds paper. | It takes off the empty tub, and says "Line 1: Paper, card, 30.00 kg net." The range is 0.0% to 50.0%. |
| `21⏎4⏎3.9⏎` | She weighs a tub of film, which is a contaminant. | It says "Line 2: Film, bags, 2.50 kg net." The range is 4.2% to 50.0%, with no stamp. |
| `12⏎0⏎27.65⏎` | She weighs a tub of glass. | The range is 4.2% to 9.2%. That's all within the limit of 10%, so the Accept stamp lands. |
| `/1` | She releases the driver. | It says "Truck 300 is released. Press + for the next truck." |
| `/2` | She looks at the slip, which Enter would print. | Its only contaminant is "Film, bags 2.50 kg 4.2% of the sample". |

## The keys

| Keys | What they do |
|-|-|
| Enter | Goes to the next box, and writes the entry after the last |
| `-` | Erases a key. With nothing to erase, it goes back |
| `*` line Enter | Corrects a line, or the last one if she keys no number. Tub `0` strikes it out |
| `*` `0` Enter | Corrects the heading. Route `0` voids the ticket, and a heading brings a void one back |
| `+` Enter | Parks the ticket, half-typed line and all, for a new truck |
| `+` `+` | Goes to the next truck that's *waiting*, which is one that's neither released nor void |
| `+` number Enter | Brings out any ticket |
| `/1` `/2` | Releases the driver; prints the slip, with the three worst contaminants |
| `/3` `/4` | Compares the route's earlier loads; lists all tickets |
| `/5` `/6` | Sets the limits, which start at 10% and 20%; sets the tubs' empty weights |
| `/7` `/8` | Turns the sound off or on; removes the examples |
| `/9` | Closes out a sample that ends a little short, or reopens one that's closed |
| `/0` | Sets the allowance, which is how far the tubs may fail to add up to the sample |

The `/` opens the *menu*. Backspace, Tab, Escape and the left and right arrows work too, and Num
Lock may be off. When a key is refused, the page buzzes and says why.

## What's proved, and what's only tested

Each rule below is marked. **Proved** means that it holds of the code in site/src/rules for every
input, apart from anything that it says is only tested. **Tested** means that it's only tested.

The proofs stop where the rules hand back a ticket to save or a figure to draw. They assume that the
rules are given the latest tickets, and that nothing else has altered the half-typed lines. They say
nothing of a key that panics. An index or a range that isn't proved is checked as the page runs, and
a failure ends just that key, or blanks that view. A few small helpers, such as `kilos` and
`Field.typed`, serve both the claims and the code, and are only tested.

So all that's drawn, printed or sounded is only tested. That includes the strike-through, the order
of the rows, the figures in them and in the comparison, and every message, warning and hint. Whole
sessions of generated keys are also compared with a plain model of two tickets.

## The rules

### Weighing

- **Proved.** The last Enter adds one line to the ticket that's out: the tub, material and reading
  in the boxes, less that tub's empty weight. The boxes are then empty. It's refused exactly when a
  box is wrong, the weight doesn't fit, she has to erase first, or the ticket is closed, void or no
  longer on file.
- **Proved.** A new ticket, a corrected line and a corrected heading likewise get just what's in the
  boxes. They're refused only if that's impossible, she has to erase first, or the line is on a void
  ticket.
- **Proved.** Weights are kilograms with two decimals, up to 999.99. A finer reading is refused and
  not rounded, and so is one that's no heavier than its empty tub. Zeros after the last decimal
  don't make a figure finer. For a percentage, such as an allowance of `1.50`, that's only tested.
- **Proved.** Sorted weight, loss included, plus unsorted equals the sample. Lines count in the
  order of their numbers until the sample is used up, so the last may count for part of their net
  weight, or none. A struck line counts for nothing. All of that is worked out afresh after a
  correction, and the balance, range, stamp, contaminants and comparison go by it.

### The range and the stamp

- **Proved.** The range runs from the contaminants found to those plus all that's unsorted. Every
  material but glass, paper, bottles and cans is a contaminant. The range's percentages are rounded
  up, so that they always agree with the stamp, and a load that's exactly on a limit gets the better
  grade.
- **Proved.** A stamp is the grade that the sample would get however the rest of the pile turned
  out, so no new line moves it. If a ticket that isn't void has no stamp, the pile really could go
  two ways.
- **Proved.** What the gauge says that each grade "needs" is exactly what would settle it, and one
  that's "ruled out" can't be reached. That each grade has a third of the gauge's width is only
  tested.
- **Proved.** `/1` releases the driver exactly when there's a stamp, no release yet and no
  correction under way. A released ticket can still be sorted further.

### Corrections

- **Proved.** A correction opens on the line that she numbered. What its boxes start with is only
  tested.
- **Proved.** No change drops a ticket's earlier lines, headings, limits, allowances, stamps, losses
  or void marks. It lists a row for each version of a line and for each loss, struck unless that
  still stands.
- **Proved.** If a change moves the stamp, the old one is listed as withdrawn, with the time of any
  release, and otherwise none is. A ticket is marked released only while it has the stamp that it
  was released on, so a correction can leave its truck waiting again.
- **Proved.** A line keeps the empty weight that it was written with, unless a correction changes
  its tub. So if the list of tubs was wrong, she strikes the line out and keys a new one.
- **Tested.** A correction begins once she has picked its line. It has to be finished or dropped
  before she parks the ticket or runs a menu command.

### The allowance

Tubs rarely add up to the sample exactly, so each ticket allows a share of its sample either way.

- **Tested.** The allowance is from 0 to 5.0%, with one decimal at most, and starts at 1.0%, as the
  examples' does. The ticket and the slip show it in kilograms, rounded down, which follow a
  corrected sample, and show what's over beside it.
- **Proved.** No ticket is over, or written off as lost, by more than its own allowance, which may
  be higher than the plant's. None is both. A line or a correction fits unless the standing lines
  would outweigh the sample plus that allowance.
- **Proved.** When her table is bare, `/9` *closes out* the sample, and nothing else ever does. That
  writes off all that's unsorted as "Lost in sorting", which counts as sorted and is no contaminant.
  So the range closes on its low end, and there's a stamp. It moves no stamp that has landed, and
  releases no driver. It works exactly when something is unsorted, that's within the allowance, the
  ticket isn't void, and no correction is under way.
- **Proved.** `/9` reopens a closed ticket and strikes the loss through, except on a void ticket or
  during a correction. A written correction reopens it exactly when it changes a net weight or the
  sample, and new limits and voiding leave it closed.
- **Tested.** A loss has no line number, so `*` can't pick it. Its row stays under the line that it
  followed.
- **Tested.** With no stamp, the hint offers closing out whenever that would work, unless she has an
  entry to mend or has turned to another sheet.

### Settings

A ticket *follows the plant* if it isn't void and its driver has never been released. That includes
the examples. For the limits, the allowance and the tubs, what's proved is how far a change reaches.
That a valid entry is accepted, and sets the figure that she keyed, is only tested.

- **Proved.** A new ticket gets the plant's limits and allowance. New limits go to just the tickets
  that follow the plant, and leave their lines, loss and heading alone.
- **Proved.** The plant's allowance changes only at `/0`. It then goes to just the tickets that
  follow the plant and lack it, and changes no line, total, stamp or anything else on them. The
  exception is a ticket that's already over or closed out by more, which keeps its percentage, and
  may use all of that.
- **Proved.** A void ticket whose driver has never been released gets both as it's brought back, and
  that correction is judged by them. If it keeps its sample, the exception for the allowance applies
  to it too.
- **Proved.** No other key changes a ticket's limits or percentage. So a load that was ever released
  keeps both, even if a correction withdraws its stamp, though its contamination can still change. A
  ticket that kept its percentage goes on by that one, even once a correction has made the plant's
  fit.
- **Tested.** `/0` says how many tickets it changed, and a ticket that keeps its percentage is
  named. `/0` and a bare Enter offers the plant's allowance again. Old limits and percentages show
  on the ticket and the slip, struck through.
- **Proved.** No key adds, drops or reweighs a tub, other than the one whose code she has keyed on
  their list. That the message gives its old weight, if it had one, is only tested.
- **Proved.** Any key that writes a ticket or a setting, a tub included, brings her back to the
  boxes for a line or a new ticket. After a setting, the same ticket is out.

### The slip and the comparison

- **Proved.** The list of contaminants has each one that counts, once, with all that it counts for,
  heaviest first. It's shown as shares of the whole sample, so a load that was called early may hold
  more.
- **Proved.** A real load is compared with all of its route's earlier ones, stamped or not, apart
  from examples and void tickets.
- **Proved.** An average goes only by the loads that have a stamp: all that they count of a
  material, as a share of their samples added together, rounded up once. There's no average exactly
  when none has a stamp.
- **Tested.** The comparison lists and counts all those earlier loads, averages them, and says how
  many its average is of. With none, even on a route's first load, it says that there's no average
  yet, and shows this load's figures alone.

### Typing

- **Proved.** A digit or a point lands in the current box, after what was typed there, unless it
  picks a command from the open menu. In a new line or ticket, an Enter before the last changes no
  text. In a correction or a setting, that's only tested.
- **Proved.** A refused key saves nothing, and leaves her typing alone, apart from a sign that it
  adds or takes out.
- **Proved.** A half-typed line outlasts parking, corrections and the menu, and comes back as she
  left it.
- **Tested.** Fast typing loses no key. test/fast_typing.mjs sends the built site some 400 keys with
  no pause, lines and slips before its tickets have loaded, and each digit with Num Lock off,
  wherever the focus is. Keys that are pressed before the page's script starts, or in the print
  dialog, never reach it.
- **Tested.** Each key reaches the rules with the right meaning. Erasing, Escape, the arrows and
  which ticket `+` brings out are as "The keys" says. Only digits, the point and erasing repeat when
  they're held, and only until they close a menu or sheet.
- **Tested.** With the menu open, `/`, `-` or Escape just closes it. Any other key that isn't on the
  menu closes it and does its usual work, except that Enter won't print or remove the examples.

### Stray signs

The *signs* are `/`, `*` and `+`, and her finger may slip onto one.

- **Proved.** While a box on the screen holds something that she typed, a sign lands in the current
  box as a digit would, with a buzz, unless that box already ends in it. It saves nothing, opens no
  menu, and turns to no other ticket or line. No Enter accepts an entry that has a sign in any box.
- **Tested.** She erases the sign, or presses it again, which takes it out and does its usual work.
  So with a line half typed, `//1` releases the driver and `++7` Enter brings out No. 7. It's proved
  that the line loses only that sign. The hints, the pad and the menu show the presses that work
  just then.
- **Tested.** One press is enough if the page filled in all the text, or the menu is open and hides
  the boxes. So is one click on a command, or on a waiting truck's stub above the sheet. A sign
  replaces the page's text, as a digit does, and its second press puts that back.

### Missed buzzes

She may not hear a refusal, and go on to type her next entry on top of the refused one.

- **Proved.** Once Enter has refused an entry that saves something, and she has added a digit or a
  point, no Enter accepts it until she has erased something since the last refusal, or dropped the
  entry, as Escape does. Parking doesn't lift that. If she has added nothing, a bare Enter tries it
  again. That this outlasts a reload, and that a new entry doesn't start out as refused, are only
  tested.
- **Proved.** During a correction, a refused `+`, command or click counts as a refused Enter does.
- **Proved.** Typing over the page's text counts as adding, and erasing a sign with `-` counts as
  erasing. A sign that's pressed twice is neither, and nor is a `-` that only steps back a box or
  closes the menu.
- **Tested.** In a correction, a `+` that only lands in a box is refused at its second press. So
  what she types between the two presses isn't counted as added to a refused entry.

### Saving

- **Proved.** A key changes only the ticket that's out, unless it sets the limits or the allowance,
  or removes the examples. A new ticket never takes the number of one that the page has read, or
  found damaged.
- **Checked by the compiler.** No handler files a ticket or changes the settings, except by way of
  `station.carry_out` or in adding the examples.
- **Tested.** What the rules hand back is saved and read back, in one tab or two. In a correction or
  a setting, the boxes that she leaves alone follow another tab's changes.
- **Tested.** Tickets and settings from before there was an allowance open with 1.0%, and later ones
  with the percentage that they were saved with.
- **Tested.** Removing the examples spares her own tickets and settings, and their numbers aren't
  used again.
- **Checked as the page runs.** A saved ticket that doesn't add up is reported and left out. Damaged
  settings are reported, and give way to the defaults. Each has a warning of its own, whatever else
  is wrong.
- **Tested.** If the tickets can't be read, as the page opens or later, nothing is saved until it's
  reloaded, not even a setting or a half-typed line. So no ticket on file is replaced or reset. She
  can still weigh, stamp and print, under a warning that says so. Meanwhile the examples show
  afresh, unless she had removed them. test/unreadable_tickets.mjs makes reads fail in the built
  site, and compares what's saved afterward.

## Known limits

- With nothing typed, a slip onto `/`, `*` or `+` can't be told from a command, so one press runs it.
  The same goes for a slip that hits one sign twice.
- A slip onto `-` erases with no buzz.
- Erasing anything counts as having looked. The page can't tell whether she erased the right keys.
- Within the allowance, the order of the last tubs can decide a borderline load.
- A line that's struck out and keyed again counts last.
- A released load that's voided and brought back is waiting again.
- A half-typed heading waits for the next new truck.
- A window smaller than 1366 by 650 may hide part of the sheet.
- The page can't tell whether her table is really bare. Whatever she closes out counts as no contaminant.
- The page is for one person. Tabs share the tickets, but if two change one ticket or open a new one
  at almost the same moment, one save is lost with no warning. That happened at 50 ms apart, and not
  at 200 ms.
- Tickets are kept in this browser only, with no export. A half-typed line outlasts a reload, but is
  lost when its tab is closed.
- Once the notice of a failed save is dismissed, further failures are silent.
- A ticket opened while nothing is being saved may repeat an old number.
- The warning about damaged settings goes when she next saves any setting, even the sound.

## The code

The code is in site/src. app.stet hears each key, station.stet carries out what the rules make of it,
cabinet.stet saves that, and views/ draws it. Every change to what's kept goes through `cabinet.keep`,
which holds it in memory once saving has stopped.

rules/ has no vars or views. Start at desk.stet, which turns a key into a change, and ticket.stet.
`Ticket.uptake` decides which tickets get new limits or a new allowance, and `count_line` in lines.stet
works out what a line counts for. hints.stet words the hints from the desk as it stands.

rules/terms/ defines the words that the claims about tickets, settings and the desk are written in. They
repeat some of the code on purpose, so that one slip can't change both. A term that only defines a figure
or a row, such as `net_weight`, is beside the code that works that out.

| File in rules/terms/ | What its terms are about |
|-|-|
| typing.stet | What a key does to her typing |
| writing.stet | What a finished entry, `/1` or `/9` has to write |
| reach.stet | How far any one save may reach |
| plant.stet | Which tickets get the plant's limits and allowance |
| record.stet | How a ticket differs after a change, and what it still has to show |

page_tests/ has a file of tests for each subject, such as allowance.tests or stray_signs.tests, and
app.tests runs the example above. The tests in rules/ need no page: bench.tests gives them a desk, and
model.tests has the plain model. The scripts in test/, at the project's top, drive the built site.

Of Stet's parts it uses the look, extra/data_table and icons. It leaves these:

- dialog, menus, combobox and data_table's grid move the focus or need the arrow keys. Here one
  handler takes every key in order, whatever has the focus, which is also why the boxes aren't inputs.
- tabs, while it has the focus, takes the pad's 1, 4, 6 and 7 for its own keys if Num Lock is off.
- shortcuts names keys by what they type, so `/1` would fail with Num Lock off.
- toasts show in a corner, and a refusal belongs beside the typing until that's mended.
