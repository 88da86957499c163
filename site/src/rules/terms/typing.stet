// Terms for what a key does to her typing: where it lands, when an entry has to be mended, and what
// becomes of a half-typed line.
import ../book { Book }
import ../desk { Desk, Outcome }
import ../form { Form, Standing }
import ../keys { Key }

pub spec fn picks_command(desk: Desk, key: Key, book: Book) -> Bool {
  desk.is_menu_open
    and key is :character(digit)
    and '0' <= digit <= '9'
    and (digit != '8' or book.setup.wants_examples)
}

// The key is in the box that had the cursor. A sheet with no boxes gives way to the ticket's own.
pub spec fn has_landed(character: Char, before: Desk, after: Desk) -> Bool {
  if after.current != before.current { return false }
  if before.mode.has_boxes() {
    after.mode == before.mode and gains(character, before.form, after.form)
  } else {
    line = before.drafts.get(before.current) else Form.blank(3)
    after.mode.is_main_work() and gains(character, line, after.form)
  }
}

spec fn gains(character: Char, before: Form, after: Form) -> Bool {
  after.at == before.at
    and after.fields.size == before.fields.size
    and after.fields[after.at].typed() == "{before.fields[before.at].typed()}{character}"
    and every other, field in before.fields { other == before.at or after.fields[other] == field }
}

// The sign on this key, if it's pressed while a box on the screen holds some of her typing.
spec fn sign_amid_typing(desk: Desk, key: Key) -> Char? {
  if desk.is_menu_open or desk.mode is :printing | :removing_examples { return none }
  if every field in desk.form.fields { field.is_prefilled or field.text.is_empty() } { return none }
  match key {
    :menu => Char('/')
    :correct => Char('*')
    :park => Char('+')
    else => none
  }
}

// Such a sign may be a slip, unless the current box already ends in it.
pub spec fn stray_sign(desk: Desk, key: Key) -> Char? {
  sign = try sign_amid_typing(desk, key)
  if desk.form.fields[desk.form.at].typed().ends_with("{sign}") { none } else { sign }
}

pub spec fn repeated_sign(desk: Desk, key: Key) -> Char? {
  if stray_sign(desk, key) is none { sign_amid_typing(desk, key) } else { none }
}

// The boxes say what they did, but for a sign that this key has taken back.
pub spec fn keeps_boxes(before: Desk, key: Key, after: Form) -> Bool {
  sign = repeated_sign(before, key) else return after.fields == before.form.fields
  gains(sign, after, before.form)
}

pub spec fn needs_mending(form: Form) -> Bool {
  form.standing is :added_to or any field in form.fields {
    field.text.has('/') or field.text.has('*') or field.text.has('+')
  }
}

// Whatever is refused during a correction, she may not have heard it. So the entry is marked, and
// anything that she has already added to it still has to be erased.
pub spec fn guards_correction(before: Desk, outcome: Outcome, after: Desk) -> Bool {
  if outcome is not :refused or before.mode is not :correcting_line(_) | :correcting_heading {
    return true
  }

  after.form.standing == if before.form.standing is :added_to { :added_to } else { :refused }
}

// While an entry stays out, only a digit, a real erasure or Enter's refusal changes its standing. A
// refusal during a correction is left to guards_correction.
pub spec fn tracks_refusal(before: Desk, key: Key, outcome: Outcome, after: Desk) -> Bool {
  (was, now) = (standing_at_cursor(before), after.form.standing)
  if key is :character(_) and outcome is :typed {
    return if was is :untried { now is :untried } else { now is :added_to }
  }

  is_cleared = key is :cancel and not before.is_menu_open
  has_left = is_cleared or outcome is :done(_) or after.mode != before.mode
  if has_left or not before.mode.has_boxes() { return true }
  if outcome is :refused and before.mode is :correcting_line(_) | :correcting_heading {
    return true
  }

  only_picks = before.mode is :picking_line | :parking | :comparing(_) | :browsing(_)
  match key {
    :enter if outcome is :refused and was is :untried and not only_picks => now is :refused
    :erase if not before.is_menu_open and not before.form.fields[before.form.at].text.is_empty() =>
      now is :untried
    else => now == was
  }
}

// Of the entry that a digit would land in.
spec fn standing_at_cursor(desk: Desk) -> Standing {
  if desk.mode.has_boxes() { return desk.form.standing }
  desk.drafts.get(desk.current)?.standing else :untried
}

// What she has typed toward a ticket's next line, whether it's showing or put aside.
spec fn half_typed(desk: Desk, number: Int?) -> Form? {
  is_showing = desk.current == number and desk.mode is :opening | :weighing
  form = if is_showing { desk.form } else { try desk.drafts.get(number) }
  if any field in form.fields { not field.text.is_empty() } { form } else { none }
}

pub spec fn keeps_half_typed(before: Desk, after: Desk, number: Int?) -> Bool {
  half_typed(before, number) is none or half_typed(after, number) == half_typed(before, number)
}

// The line that was showing is as it was before `sign` landed, unless the sign was all of it.
pub spec fn loses_only(sign: Char, before: Desk, after: Desk) -> Bool {
  was_all_of_it = every at, field in before.form.fields {
    if at == before.form.at { field.text == "{sign}" } else { field.text.is_empty() }
  }

  if was_all_of_it { return true }
  line = half_typed(after, before.current) else return false
  gains(sign, line, before.form) and line.standing == before.form.standing
}

pub spec fn keeps_typing(before: Form, after: Form) -> Bool {
  after.at == before.at
    and after.standing == before.standing
    and after.fields.size == before.fields.size
    and every at, field in before.fields {
      after.fields[at].typed() == field.typed()
        and after.fields[at].is_prefilled == field.is_prefilled
    }
}

pub spec fn has_stale_draft(desk: Desk) -> Bool {
  desk.mode is :opening | :weighing and desk.drafts.has(desk.current)
}

pub spec fn has_fresh_line(desk: Desk) -> Bool {
  desk.mode is :weighing
    and desk.form.at == 0
    and desk.form.standing is :untried
    and every field in desk.form.fields { field.text.is_empty() }
}

// The key types in this ticket's line, moves about in it, clears it or enters it.
pub spec fn works_on_line(desk: Desk, key: Key, book: Book, number: Int?) -> Bool {
  if desk.current != number { return false }
  is_showing = desk.mode is :opening | :weighing
  gives_way = desk.mode is :printing | :removing_examples
  match key {
    :character(_) => (is_showing or gives_way) and not picks_command(desk, key, book)
    :erase | :cancel => is_showing and not desk.is_menu_open
    :enter | :previous | :next => is_showing
    :correct | :park | :menu => is_showing and sign_amid_typing(desk, key) is not none
  }
}
