// What the boxes say, and so what an Enter has to write. These are the terms of the desk's claims.
// They call none of the code that reads the boxes, so a slip there can't change them too.
import ./amounts { weight_meant }
import ./book { Book, Tub }
import ./desk { Desk, Outcome }
import ./form { Form }
import ./lines { Line, Weighing, sorted_weight }
import ./materials { Material }
import ./ticket { Ticket }

// The cursor is in the last of three boxes, and that has something in it.
pub spec fn is_filled_in(form: Form) -> Bool {
  form.fields.size == 3 and form.at == 2 and not form.fields[2].text.is_empty()
}

spec fn weighing_keyed(form: Form, tubs: [Tub]) -> Weighing? {
  [tub_box, material_box, scale_box] = form.fields else return none
  code = try tub_box.text.parse_digits(10)
  tub = try tubs.first_where(it => it.code == code)
  material = try Material.all.first_where(it => "{it.digit}" == material_box.text)
  gross = try weight_meant(scale_box.text)
  if gross > tub.tare { Weighing { tub: tub.code, material, gross, tare: tub.tare } } else { none }
}

// The ticket that's out gains just the line in the boxes, or else that line is an impossible one.
pub spec fn adds_keyed_line(desk: Desk, book: Book, outcome: Outcome) -> Bool {
  before = book.ticket(desk.current) else return outcome is :refused
  keyed = weighing_keyed(desk.form, book.setup.tubs) else return outcome is :refused
  sorted = sorted_weight(before.lines) + keyed.gross - keyed.tare
  if before.is_void or sorted > before.heading.sample { return outcome is :refused }

  :done(some(:write(after))) = outcome else return false
  after.number == desk.current
    and after.lines == before.lines + [Line { current: keyed }]
    and sorted_weight(after.lines) == sorted
    and has_same_terms(before, after)
    and after.release == before.release
}

spec fn has_same_terms(before: Ticket, after: Ticket) -> Bool {
  after.heading == before.heading
    and after.limits == before.limits
    and after.is_void == before.is_void
}
