// The words that name keys. What a key does depends on what's in the boxes, and a notice stays up
// while she types, so these are worked out afresh from the desk after every key.
import ./book { Book }
import ./desk { Desk }
import ./keys { Key, Sign, sign_on }
import ./modes { Hint, Notice }

// Whether one press of this key would only land in the box.
pub fn needs_two_presses(key: Key, desk: Desk) -> Bool {
  sign_on(key) is some(sign) and desk.shows_typing() and not desk.form.ends_in(sign)
}

pub fn presses(key: Key, desk: Desk) -> Text {
  sign = sign_on(key) else panic("only a sign can need a second press")
  if needs_two_presses(key, desk) { "{sign} twice" } else { "{sign}" }
}

// − leaves a sheet only when it has nothing to erase.
pub fn back_key(desk: Desk) -> Text {
  if desk.form.is_blank() { "−" } else { "Esc" }
}

pub fn hint_text(hint: Hint, desk: Desk) -> Text {
  match hint {
    :release => "Press {presses(:menu, desk)} then 1 to release the driver."
    :next_truck => "Press {presses(:park, desk)} for the next truck."
    :finish_correction =>
      "Finish this correction with Enter, or drop it with {presses(:correct, desk)}."
    :reopen => "Press {presses(:menu, desk)} then 9 to reopen it."
  }
}

pub fn notice_text(notice: Notice, desk: Desk, book: Book) -> Text {
  advice = mending_advice(desk)
    else closing_offer(desk, book)
    else notice.hint.map(hint => hint_text(hint, desk))
  [notice.text, advice].filter_map(part => part).join(" ")
}

// A line that has just been refused may be a real tub, so she isn't invited to write that off.
pub fn closing_offer(desk: Desk, book: Book) -> Text? {
  if desk.mode is not :weighing or desk.form.standing is not :untried { return none }
  ticket = try book.ticket(desk.current)
  if ticket.stamp() is not none or ticket.refusal_to_close() is not none { return none }
  "If your table is bare, press {presses(:menu, desk)} then 9 to close out the sample."
}

// What she has to do before Enter will take the entry, if anything.
pub fn mending_advice(desk: Desk) -> Text? {
  if not desk.shows_typing() { return none }
  if Sign.all.first_where(it => desk.form.ends_in(it.mark)) is some(last) {
    return "Erase the {last.mark}, or press it again if you meant it."
  }

  if desk.form.standing is :added_to { return "Erase first, or press Esc to drop the entry." }
  sign = try desk.form.fields.filter_map(field => field.sign()).first()
  "Erase the {sign}, or press Esc to drop the entry."
}
