// What's in front of her, and what each key does to it. A key is dealt with whole, before the next
// one is looked at, and nothing here waits.
import json { Json }
import ./book { Book }
import ./commands { Command, command_for }
import ./corrections { asks_to_strike, heading_form, line_form }
import ./entries { Mistake, explained, no_ticket }
import ./form { Form }
import ./keys { Key, sign_on }
import ./modes { Effect, Hint, Mode, Notice, Step, errand }
import ./settings { allowance_form, limits_form }
import ./submit { submit }
import ./terms/reach {
  returns_to_ticket, spares_allowance, spares_book, spares_tubs, writes_right_limits,
}
import ./terms/typing {
  guards_correction, has_fresh_line, has_landed, has_stale_draft, keeps_boxes, keeps_half_typed,
  keeps_typing, loses_only, needs_mending, picks_command, repeated_sign, stray_sign, tracks_refusal,
  works_on_line,
}
import ./terms/writing {
  adds_line, closes_or_reopens, corrects_heading, corrects_line, finishes_entry, is_filled_in,
  is_finished_correction, opens_ticket, picks_line, releases_driver,
}
import ./ticket { Refusal }

// `current` is the number of the ticket that's out, or none for a blank one. `drafts` has the
// half-typed lines that she has turned away from, by their tickets.
pub data Desk {
  current: Int? = none,
  mode: Mode = :opening,
  form: Form = Form.blank(3),
  drafts: Map<Int?, Form> = Map(),
  is_menu_open: Bool = false,
  notice: Notice? = none,
}

pub Desk is Json { skip notice }

// A desk that has the newest waiting truck's ticket out.
pub fn Desk.at_newest(book: Book) -> Desk {
  claim not has_stale_draft(result)

  var desk = Desk {}
  desk.bring_out(book.tickets.last_where(ticket => ticket.is_waiting())?.number)
  desk
}

// Another tab may have changed the book. This lets go of whatever is no longer in it, and brings
// the boxes that she hasn't touched up to date, so that her Enter won't write back the old figures.
pub fn Desk.catch_up(edit self, book: Book) {
  claim if not has_stale_draft(old self) { not has_stale_draft(self) }
  claim every number: Int? {
    if number is none or book.ticket(number) is not none {
      keeps_half_typed(old self, self, number)
    }
  }

  claim if @mode == old @mode and @current == old @current { keeps_typing(old @form, @form) }

  @drafts.retain((number, _) => number is none or book.ticket(number) is not none)
  if @mode is :setting_limits { @form.refresh(limits_form(book.setup.limits)) }
  if @mode is :setting_allowance { @form.refresh(allowance_form(book.setup.allowance)) }
  if @current is none { return }
  ticket = book.ticket(@current) else return @bring_out(none)
  if @mode is :correcting_heading { @form.refresh(heading_form(ticket.heading)) }
  if @mode is :correcting_line(index) {
    line = ticket.lines.get(index) else return @bring_out(@current)
    @form.refresh(line_form(line) else return @bring_out(@current))
  }
}

// A refusal has no effect to carry, so it can't touch the totals. A stray sign is typed, but gets
// a refusal's buzz.
pub type Outcome = typed | stray | refused | done(Effect?)

const no_signs = "A sign can't be part of an entry."

pub fn Desk.press(edit self, key: Key, book: Book, now: Moment) -> Outcome {
  // A refusal leaves her typing in place, on the same ticket.
  claim if result is :refused {
    keeps_boxes(old self, key, @form) and @mode == old @mode and @current == old @current
  }

  // A digit or a point always lands in a box, even with the menu open, unless it's on that menu.
  claim if key is :character(character) and not picks_command(old self, key, book) {
    result is :typed and not @is_menu_open and has_landed(character, old self, self)
  }

  // So does one sign in the middle of her typing. It runs no command.
  claim if stray_sign(old self, key) is some(sign) {
    result is :stray
      and @notice?.tone == :refused
      and not @is_menu_open
      and has_landed(sign, old self, self)
  }

  // No Enter accepts a sign, or what she has typed on top of a refused entry without erasing.
  claim if key is :enter and needs_mending(old @form) { result is not :done(_) }
  claim tracks_refusal(old self, key, result, self)
  claim guards_correction(old self, result, self)

  // A half-typed line outlasts every key that isn't meant for it, and comes back as she left it.
  claim every number: Int? {
    works_on_line(old self, key, book, number) or keeps_half_typed(old self, self, number)
  }

  // A sign's second press takes only that sign out of it.
  claim if repeated_sign(old self, key) is some(sign) and old @mode is :opening | :weighing {
    loses_only(sign, old self, self)
  }

  // An earlier Enter only moves to the next box, and not even that from an empty one.
  claim if key is :enter and old @mode is :opening | :weighing and not is_filled_in(old @form) {
    @form.fields == old @form.fields
      and @mode == old @mode
      and @current == old @current
      and @form.at
        == old @form.at + if (old @form.fields[@form.at]).text.is_empty() { 0 } else { 1 }
  }

  // The last Enter writes what's in the boxes, unless she has to mend that or it's impossible.
  spec may_enter = key is :enter and not needs_mending(old @form)
  claim if needs_mending(old @form) and finishes_entry(old self, key) { result is :refused }
  claim if may_enter and old @mode is :weighing and is_filled_in(old @form) {
    adds_line(old self, book, result)
  }

  claim if may_enter and old @mode is :opening and is_filled_in(old @form) {
    opens_ticket(old self, book, result)
  }

  claim if may_enter and is_finished_correction(old @form) {
    match old @mode {
      :correcting_line(index) => corrects_line(index, old self, book, result)
      :correcting_heading => corrects_heading(old self, book, result)
      else => true
    }
  }

  // Any line can be picked for correcting, and it's the one that she numbered.
  claim if may_enter and old @mode is :picking_line and is_filled_in(old @form) {
    picks_line(old self, book, self)
  }

  // A line that's showing has no copy put aside, so once it's written it can't go in again.
  claim if not has_stale_draft(old self) { not has_stale_draft(self) }
  claim if key is :enter and old @mode is :weighing and result is :done(_) {
    has_stale_draft(old self) or has_fresh_line(self)
  }

  // Besides those Enters, only /1 and /9 write a ticket, and no key harms one that's on file.
  spec asks_release = old @is_menu_open and key == :character('1')
  spec asks_closing = old @is_menu_open and key == :character('9')
  claim if asks_release { releases_driver(old self, book, result) }
  claim if asks_closing { closes_or_reopens(old self, book, result) }
  claim if result is :done(some(:write(_))) {
    asks_release or asks_closing or finishes_entry(old self, key)
  }

  claim spares_book(old self, book, result)
  claim spares_tubs(old self, book, result)
  claim spares_allowance(old self, book, result)
  claim writes_right_limits(book, result)
  claim returns_to_ticket(old self, result, self)

  // In the middle of her typing, a sign does its work only when it's pressed again.
  if sign_on(key) is some(sign) and @shows_typing() {
    if not @form.ends_in(sign) {
      @form.write_sign(sign)
      @notice = Notice { tone: :refused, text: no_signs }
      return :stray
    }

    @form.take_back(sign)
  }

  // The / may have been a slip, so a key that means nothing to the menu does its usual work.
  if replace(edit @is_menu_open, false) {
    if key is :character(digit) and command_for(digit, book) is some(command) {
      return @run(command, book, now)
    }

    if key is :menu | :erase | :cancel { return :typed }

    // With no boxes, Enter would say yes to a question that the menu was covering.
    if key is :enter and not @mode.has_boxes() { return :typed }
  }

  match key {
    :character(character) => {
      // A sheet that has no boxes gives way to the ticket, so that the key has somewhere to go.
      if not @mode.has_boxes() { @bring_out(@current) }
      @form.write(character)
    }
    :enter => return @enter(book, now)
    :erase if @form.is_blank() and not @mode.is_main_work() => @bring_out(@current)
    :erase => @form.erase()
    :previous => @form.go_to(@form.at - 1)
    :next => @form.go_to(@form.at + 1)
    :cancel => @bring_out(@current)
    :correct => return @toggle_correction(book)
    :park if @mode is :parking => return @turn_to(book.waiting_after(@current))
    :park => return @leave_for(errand(:parking))
    :menu => (@is_menu_open, @notice) = (true, none)
  }

  :typed
}

// Whether a box on the screen holds some of her typing. The open menu takes the boxes' place.
pub fn Desk.shows_typing(self) -> Bool {
  not @is_menu_open and @mode.has_boxes() and @form.has_typing()
}

fn Desk.enter(edit self, book: Book, now: Moment) -> Outcome {
  // These repeat the hardest of press's claims, whose proof is too long to find in one piece.
  claim if not needs_mending(old @form) and old @mode is :weighing and is_filled_in(old @form) {
    adds_line(old self, book, result)
  }

  claim if not needs_mending(old @form) and is_finished_correction(old @form) {
    match old @mode {
      :correcting_line(index) => corrects_line(index, old self, book, result)
      :correcting_heading => corrects_heading(old self, book, result)
      else => true
    }
  }

  claim every number: Int? {
    works_on_line(old self, :enter, book, number) or keeps_half_typed(old self, self, number)
  }

  claim if not has_stale_draft(old self) { not has_stale_draft(self) }
  claim if old @mode is :weighing and result is :done(_) {
    has_stale_draft(old self) or has_fresh_line(self)
  }

  claim spares_book(old self, book, result)
  claim spares_tubs(old self, book, result)
  claim spares_allowance(old self, book, result)
  claim writes_right_limits(book, result)
  claim returns_to_ticket(old self, result, self)

  // An empty box holds the cursor, so a doubled Enter can't shift the next line along by a box.
  if @form.text(@form.at).is_empty() and not @mode.takes_blank() { return :typed }
  if not @form.is_at_end() and not (@mode.is_correction() and asks_to_strike(@form)) {
    @form.go_to(@form.at + 1)
    return :typed
  }

  if @form.standing is :added_to { return @refuse("You've typed on top of a refused entry.") }
  if @form.fields.find_where(field => field.sign() is not none) is some(box) {
    return @refuse(no_signs, wrong_box: box)
  }

  step = submit(@mode, @form, @current, book, now) catch problem {
    found = match problem {
      Mistake(it) => it
      Refusal(refusal) => explained(refusal)
    }

    return @refuse(found.reason, hint: found.hint, wrong_box: found.box)
  }

  @follow(step)
}

pub fn Desk.run(edit self, command: Command, book: Book, now: Moment) -> Outcome {
  claim match command {
    :release => releases_driver(old self, book, result)
    :close_or_reopen => closes_or_reopens(old self, book, result)
    else => result is not :done(some(:write(_)))
  }

  claim spares_book(old self, book, result)
  claim spares_tubs(old self, book, result)
  claim spares_allowance(old self, book, result)
  claim writes_right_limits(book, result)
  claim returns_to_ticket(old self, result, self)
  claim guards_correction(old self, result, self)
  claim every number: Int? { keeps_half_typed(old self, self, number) }
  claim if not has_stale_draft(old self) { not has_stale_draft(self) }

  @is_menu_open = false
  step = command.step(@current, book, now) catch problem {
    return @refuse(match problem {
      Mistake(found) => found.reason
      Refusal(refusal) => explained(refusal).reason
    })
  }

  @leave_for(step)
}

fn Desk.toggle_correction(edit self, book: Book) -> Outcome {
  if @mode is :picking_line or @mode.is_correction() {
    return @follow(Step { to: :ticket(@current) })
  }

  ticket = book.ticket(@current) else return @refuse(no_ticket.reason)
  @leave_for(errand(:picking_line, form: Form.prefilled(["{ticket.lines.size}"])))
}

pub fn Desk.turn_to(edit self, number: Int?) -> Outcome {
  claim if old @mode.is_correction() {
    result is :refused
  } else {
    result is :done(none) and @current == number
  }

  claim guards_correction(old self, result, self)
  claim every other: Int? { keeps_half_typed(old self, self, other) }
  claim if not has_stale_draft(old self) { not has_stale_draft(self) }

  @leave_for(Step { to: :ticket(number) })
}

// Turns away from what she's typing, without losing it.
fn Desk.leave_for(edit self, step: Step) -> Outcome {
  claim if old @mode.is_main_work() and not old @form.is_blank() {
    @drafts.get(old @current) == old @form or (@current == old @current and @form == old @form)
  }

  if @mode.is_correction() { return @refuse(hint: :finish_correction) }
  if @mode.is_main_work() and not @form.is_blank() { @drafts[@current] = @form }
  @follow(step)
}

// Only an Enter that finds fault with the entry has a `wrong_box`, which gets the cursor.
fn Desk.refuse(
  edit self,
  reason: Text? = none,
  hint: Hint? = none,
  wrong_box: Size? = none,
) -> Outcome {
  if wrong_box is some(box) { @form.go_to(box) }

  // If she misses the buzz, she thinks that she has saved this entry, or left this correction, and
  // her next keys land in its boxes.
  may_type_on = @mode.is_correction() or (wrong_box is not none and @mode.saves_boxes())
  if may_type_on and @form.standing is :untried { @form.standing = :refused }
  @notice = Notice { tone: :refused, text: reason, hint }
  :refused
}

fn Desk.follow(edit self, step: Step) -> Outcome {
  match step.to {
    :ticket(number) => @bring_out(number)
    :errand(mode, form) => (@mode, @form) = (mode, form)
  }

  @notice = step.notice
  :done(step.effect)
}

// The line that she's choosing or correcting.
pub fn Desk.marked_line(self) -> Int? {
  match @mode {
    :picking_line => @form.text(0).parse_digits(10)
    :correcting_line(index) => index + 1
    else => none
  }
}

fn Desk.bring_out(edit self, number: Int?) {
  @current = number
  @mode = if number is none { :opening } else { :weighing }
  @form = @drafts.swap_remove(number) else Form.blank(3)
  @is_menu_open = false
  @notice = none
}
