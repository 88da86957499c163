// The terms of the desk's claims. They're worded from the brief, apart from the code that they
// judge, and none of this is built into the page.
import ./book { Book }
import ./desk { Desk }
import ./form { Form }
import ./keys { Key }

pub spec fn picks_command(desk: Desk, key: Key, book: Book) -> Bool {
  last = if book.setup.wants_examples { Char('8') } else { Char('7') }
  desk.is_menu_open and key is :character(digit) and '1' <= digit <= last
}

// The key is in the box that had the cursor. A sheet with no boxes gives way to the ticket's own.
pub spec fn has_landed(character: Char, before: Desk, after: Desk) -> Bool {
  if after.current != before.current { return false }
  if before.mode.has_boxes() {
    after.mode == before.mode and gains(character, before.form, after.form)
  } else {
    line = before.drafts.get(before.current) else Form.blank(3)
    after.mode.is_main_work() and gains(character, line, after.form)
  }
}

spec fn gains(character: Char, before: Form, after: Form) -> Bool {
  after.at == before.at
    and after.fields.size == before.fields.size
    and after.fields[after.at].typed() == "{before.fields[before.at].typed()}{character}"
    and every other, field in before.fields { other == before.at or after.fields[other] == field }
}
