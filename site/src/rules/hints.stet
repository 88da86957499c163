// The words that name keys. What a key does depends on what's in the boxes, and a notice stays up
// while she types, so these are worked out afresh from the desk after every key.
import ./desk { Desk }
import ./modes { Notice }

pub fn notice_text(notice: Notice, desk: Desk) -> Text {
  advice = mending_advice(desk) else return notice.text
  "{notice.text} {advice}"
}

// What she has to do before Enter will take the entry, if anything.
pub fn mending_advice(desk: Desk) -> Text? {
  if not desk.shows_typing() { return none }
  for sign in "/*+".chars {
    if desk.form.ends_in(sign) {
      return "Erase the {sign}, or press it again if you meant it."
    }
  }

  sign = try desk.form.fields.filter_map(field => field.sign()).first()
  "Erase the {sign}, or press Esc to drop the entry."
}
