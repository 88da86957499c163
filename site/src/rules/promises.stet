// The terms of the desk's claims. They're worded from the brief, apart from the code that they
// judge, and none of this is built into the page.
import ./book { Book, Setup, Tub }
import ./desk { Desk, Outcome }
import ./form { Form, Standing }
import ./keyed
import ./keys { Key }
import ./lines { net_weight }
import ./terms/plant { applies_allowance, applies_limits, follows_plant }
import ./ticket { Ticket, has_same_losses, is_judged_alike, is_reopened, keeps_record }

pub spec fn picks_command(desk: Desk, key: Key, book: Book) -> Bool {
  desk.is_menu_open
    and key is :character(digit)
    and '0' <= digit <= '9'
    and (digit != '8' or book.setup.wants_examples)
}

// The key is in the box that had the cursor. A sheet with no boxes gives way to the ticket's own.
pub spec fn has_landed(character: Char, before: Desk, after: Desk) -> Bool {
  if after.current != before.current { return false }
  if before.mode.has_boxes() {
    after.mode == before.mode and gains(character, before.form, after.form)
  } else {
    line = before.drafts.get(before.current) else Form.blank(3)
    after.mode.is_main_work() and gains(character, line, after.form)
  }
}

spec fn gains(character: Char, before: Form, after: Form) -> Bool {
  after.at == before.at
    and after.fields.size == before.fields.size
    and after.fields[after.at].typed() == "{before.fields[before.at].typed()}{character}"
    and every other, field in before.fields { other == before.at or after.fields[other] == field }
}

// The sign on this key, if it's pressed while a box on the screen holds some of her typing.
spec fn sign_amid_typing(desk: Desk, key: Key) -> Char? {
  if desk.is_menu_open or desk.mode is :printing | :removing_examples { return none }
  if every field in desk.form.fields { field.is_prefilled or field.text.is_empty() } { return none }
  match key {
    :menu => Char('/')
    :correct => Char('*')
    :park => Char('+')
    else => none
  }
}

// Such a sign may be a slip, unless the current box already ends in it.
pub spec fn stray_sign(desk: Desk, key: Key) -> Char? {
  sign = try sign_amid_typing(desk, key)
  if desk.form.fields[desk.form.at].typed().ends_with("{sign}") { none } else { sign }
}

pub spec fn repeated_sign(desk: Desk, key: Key) -> Char? {
  if stray_sign(desk, key) is none { sign_amid_typing(desk, key) } else { none }
}

// The boxes say what they did, but for a sign that this key has taken back.
pub spec fn keeps_boxes(before: Desk, key: Key, after: Form) -> Bool {
  sign = repeated_sign(before, key) else return after.fields == before.form.fields
  gains(sign, after, before.form)
}

pub spec fn needs_mending(form: Form) -> Bool {
  form.standing is :added_to or any field in form.fields {
    field.text.has('/') or field.text.has('*') or field.text.has('+')
  }
}

// Whatever is refused during a correction, she may not have heard it. So the entry is marked, and
// anything that she has already added to it still has to be erased.
pub spec fn guards_correction(before: Desk, outcome: Outcome, after: Desk) -> Bool {
  if outcome is not :refused or before.mode is not :correcting_line(_) | :correcting_heading {
    return true
  }

  after.form.standing == if before.form.standing is :added_to { :added_to } else { :refused }
}

// While an entry stays out, only a refusal, a digit or a real erasure changes its standing. Outside
// a correction, only Enter's refusal does.
pub spec fn tracks_refusal(before: Desk, key: Key, outcome: Outcome, after: Desk) -> Bool {
  (was, now) = (standing_at_cursor(before), after.form.standing)
  if key is :character(_) and outcome is :typed {
    return if was is :untried { now is :untried } else { now is :added_to }
  }

  is_cleared = key is :cancel and not before.is_menu_open
  has_left = is_cleared or outcome is :done(_) or after.mode != before.mode
  if has_left or not before.mode.has_boxes() { return true }

  only_picks = before.mode is :picking_line | :parking | :comparing(_) | :browsing(_)
  is_correcting = before.mode is :correcting_line(_) | :correcting_heading
  match key {
    _ if outcome is :refused and is_correcting => guards_correction(before, outcome, after)
    :enter if outcome is :refused and was is :untried and not only_picks => now is :refused
    :erase if not before.is_menu_open and not before.form.fields[before.form.at].text.is_empty() =>
      now is :untried
    else => now == was
  }
}

// Of the entry that a digit would land in.
spec fn standing_at_cursor(desk: Desk) -> Standing {
  if desk.mode.has_boxes() { return desk.form.standing }
  desk.drafts.get(desk.current)?.standing else :untried
}

// What she has typed toward a ticket's next line, whether it's showing or put aside.
spec fn half_typed(desk: Desk, number: Int?) -> Form? {
  is_showing = desk.current == number and desk.mode is :opening | :weighing
  form = if is_showing { desk.form } else { try desk.drafts.get(number) }
  if any field in form.fields { not field.text.is_empty() } { form } else { none }
}

pub spec fn keeps_half_typed(before: Desk, after: Desk, number: Int?) -> Bool {
  half_typed(before, number) is none or half_typed(after, number) == half_typed(before, number)
}

// The line that was showing is as it was before `sign` landed, unless the sign was all of it.
pub spec fn loses_only(sign: Char, before: Desk, after: Desk) -> Bool {
  was_all_of_it = every at, field in before.form.fields {
    if at == before.form.at { field.text == "{sign}" } else { field.text.is_empty() }
  }

  if was_all_of_it { return true }
  line = half_typed(after, before.current) else return false
  gains(sign, line, before.form) and line.standing == before.form.standing
}

pub spec fn keeps_typing(before: Form, after: Form) -> Bool {
  after.at == before.at
    and after.standing == before.standing
    and after.fields.size == before.fields.size
    and every at, field in before.fields {
      after.fields[at].typed() == field.typed()
        and after.fields[at].is_prefilled == field.is_prefilled
    }
}

pub spec fn has_stale_draft(desk: Desk) -> Bool {
  desk.mode is :opening | :weighing and desk.drafts.has(desk.current)
}

pub spec fn has_fresh_line(desk: Desk) -> Bool {
  desk.mode is :weighing
    and desk.form.at == 0
    and desk.form.standing is :untried
    and every field in desk.form.fields { field.text.is_empty() }
}

// The key types in this ticket's line, moves about in it, clears it or enters it.
pub spec fn works_on_line(desk: Desk, key: Key, book: Book, number: Int?) -> Bool {
  if desk.current != number { return false }
  is_showing = desk.mode is :opening | :weighing
  gives_way = desk.mode is :printing | :removing_examples
  match key {
    :character(_) => (is_showing or gives_way) and not picks_command(desk, key, book)
    :erase | :cancel => is_showing and not desk.is_menu_open
    :enter | :previous | :next => is_showing
    :correct | :park | :menu => is_showing and sign_amid_typing(desk, key) is not none
  }
}

// What's saved drops nothing from a ticket's record, and only new limits or a new allowance reach
// one that isn't out.
pub spec fn spares_book(desk: Desk, book: Book, outcome: Outcome) -> Bool {
  :done(some(effect)) = outcome else return true
  match effect {
    :write(after) => if book.ticket(after.number) is some(before) {
      after.number == desk.current and keeps_record(before, after)
    } else {
      desk.mode is :opening and not book.unreadable.has(after.number)
    }
    :set_up(setup, changed) => applies_limits(setup.limits, book, changed)
      or (setup.limits == book.setup.limits and changed.is_empty())
      or (setup.limits == book.setup.limits and sets_allowance(desk, book, setup, changed))
    :remove_examples => desk.mode is :removing_examples
    :print => true
  }
}

// A ticket that starts to follow the plant gets its limits. Any other keeps the ones that it has.
pub spec fn writes_right_limits(book: Book, outcome: Outcome) -> Bool {
  :done(some(:write(after))) = outcome else return true
  before = book.ticket(after.number) else return after.limits == book.setup.limits
  has_started = follows_plant(after) and not follows_plant(before)
  after.limits == if has_started { book.setup.limits } else { before.limits }
}

// No tub is added, dropped or reweighed, except the one whose code she has keyed on the list of
// tubs.
pub spec fn spares_tubs(desk: Desk, book: Book, outcome: Outcome) -> Bool {
  :done(some(:set_up(setup, _))) = outcome else return true
  if setup.tubs == book.setup.tubs { return true }
  desk.mode is :setting_tubs and every tub: Tub {
    desk.form.fields[0].text.parse_digits(10) == Int(tub.code)
      or setup.tubs.has(tub) == book.setup.tubs.has(tub)
  }
}

// The plant's allowance changes only in its own box, and then reaches the tickets that follow it.
pub spec fn spares_allowance(desk: Desk, book: Book, outcome: Outcome) -> Bool {
  :done(some(:set_up(setup, changed))) = outcome else return true
  setup.allowance == book.setup.allowance or sets_allowance(desk, book, setup, changed)
}

spec fn sets_allowance(desk: Desk, book: Book, setup: Setup, changed: [Ticket]) -> Bool {
  desk.mode is :setting_allowance and applies_allowance(setup.allowance, book, changed)
}

// After a save, her next keys go to a line or a new ticket, so they can't be taken for more of the
// same. A setting leaves her on the ticket that she had out.
pub spec fn returns_to_ticket(before: Desk, outcome: Outcome, after: Desk) -> Bool {
  :done(some(effect)) = outcome else return true
  after.mode is :opening | :weighing
    and after.current == if effect is :write(ticket) { some(ticket.number) } else { before.current }
}

pub spec fn finishes_entry(desk: Desk, key: Key) -> Bool {
  key is :enter and match desk.mode {
    :opening | :weighing => keyed.is_filled_in(desk.form)
    :correcting_line(_) | :correcting_heading => keyed.is_finished_correction(desk.form)
    else => false
  }
}

// The driver goes on the stamp that the ticket has, and its figures stay as they are.
pub spec fn releases_driver(desk: Desk, book: Book, outcome: Outcome) -> Bool {
  before = book.ticket(desk.current) else return outcome is :refused
  grade = before.stamp() else return outcome is :refused
  if before.release is not none or desk.mode is :correcting_line(_) | :correcting_heading {
    return outcome is :refused
  }

  :done(some(:write(after))) = outcome else return false
  after.number == desk.current
    and after.release?.grade == grade
    and after.lines == before.lines
    and has_same_losses(before, after)
    and is_judged_alike(before, after)
}

// A closed ticket is reopened. An open one loses just what its tubs are short by, if that's
// allowed.
pub spec fn closes_or_reopens(desk: Desk, book: Book, outcome: Outcome) -> Bool {
  before = book.ticket(desk.current) else return outcome is :refused
  short = before.heading.sample - net_weight(before.lines)
  is_allowed = 0 < short and short * 1000 <= before.heading.sample * before.allowance
  if before.is_void
      or desk.mode is :correcting_line(_) | :correcting_heading
      or (before.loss is none and not is_allowed) {
    return outcome is :refused
  }

  :done(some(:write(after))) = outcome else return false
  after.number == desk.current
    and after.lines == before.lines
    and is_judged_alike(before, after)
    and if before.loss is none {
      after.loss is some(loss) and loss.weight == short and after.release == before.release
    } else {
      is_reopened(before, after)
    }
}
