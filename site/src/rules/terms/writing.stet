// Terms for what a finished entry, /1 or /9 has to write on the ticket that's out, and when it's
// refused. They call none of the code that reads the boxes, so a slip there can't change them too.
import ../allowance { Allowance, allowed_weight }
import ../amounts { weight_meant }
import ../book { Book, Setup, Tub }
import ../desk { Desk, Outcome }
import ../form { Form }
import ../keys { Key }
import ../lines { Line, Weighing, net_weight }
import ../materials { Material }
import ../ticket {
  Code, Heading, Ticket, has_same_losses, is_judged_alike, is_reopened, records_allowance,
  reopens_if,
}
import ./plant { allowance_due }

// The cursor is in the last box, and that has something in it.
pub spec fn is_filled_in(form: Form) -> Bool {
  form.at == form.fields.size - 1 and not form.fields[form.at].text.is_empty()
}

// An Enter would end this correction, as it does at once after a 0 in the first box.
pub spec fn is_finished_correction(form: Form) -> Bool { is_filled_in(form) or strikes(form) }

pub spec fn finishes_entry(desk: Desk, key: Key) -> Bool {
  key is :enter and match desk.mode {
    :opening | :weighing => is_filled_in(desk.form)
    :correcting_line(_) | :correcting_heading => is_finished_correction(desk.form)
    else => false
  }
}

spec fn strikes(form: Form) -> Bool { form.at == 0 and form.fields[0].text == "0" }

spec fn heading_keyed(form: Form) -> Heading? {
  [route_box, truck_box, sample_box, ..] = form.fields else return none
  route = try Code.of(try route_box.text.parse_digits(10))
  truck = try Code.of(try truck_box.text.parse_digits(10))
  sample = try weight_meant(sample_box.text)
  if sample > 0 { Heading { route, truck, sample } } else { none }
}

// A correction that keeps the tub of the weighing it `replaces` keeps that empty weight too.
spec fn weighing_keyed(form: Form, setup: Setup, replaces: Weighing?) -> Weighing? {
  [tub_box, material_box, scale_box, ..] = form.fields else return none
  code = try tub_box.text.parse_digits(10)
  tub = if replaces is some(was) and was.tub == code {
    Tub { code: was.tub, tare: was.tare }
  } else {
    try setup.tubs.first_where(it => it.code == code)
  }

  material = try Material.all.first_where(it => "{it.digit}" == material_box.text)
  gross = try weight_meant(scale_box.text)
  if gross > tub.tare { Weighing { tub: tub.code, material, gross, tare: tub.tare } } else { none }
}

// The ticket that's out gains just the line in the boxes, or else that line is an impossible one.
pub spec fn adds_line(desk: Desk, book: Book, outcome: Outcome) -> Bool {
  before = book.ticket(desk.current) else return outcome is :refused
  match outcome {
    :done(some(:write(after))) => gains_line(desk.form, book, before, after)
    :refused => gains_line(desk.form, book, before, none)
    else => false
  }
}

// `written` is the ticket to save, or none if the line is refused.
pub spec fn gains_line(form: Form, book: Book, before: Ticket, written: Ticket?) -> Bool {
  keyed = weighing_keyed(form, book.setup, none) else return written is none
  total = net_weight(before.lines) + keyed.gross - keyed.tare
  if before.is_void
      or before.loss is not none
      or is_too_far_over(total, before.heading, before.allowance) {
    return written is none
  }

  after = written else return false
  after.number == before.number
    and after.lines == before.lines + [Line { current: keyed }]
    and net_weight(after.lines) == total
    and is_judged_alike(before, after)
    and has_same_losses(before, after)
    and after.release == before.release
}

// The desk turns to the line whose number is in the box, if the ticket has one.
pub spec fn picks_line(before: Desk, book: Book, after: Desk) -> Bool {
  ticket = book.ticket(before.current) else return after.mode is :picking_line
  number = before.form.fields[0].text.parse_digits(10) else return after.mode is :picking_line
  if after.current != before.current { return false }
  if number == 0 { return after.mode is :correcting_heading }
  if ticket.lines.get(number - 1) is some(line) and last_version(line) is not none {
    after.mode is :correcting_line(index) and index == number - 1
  } else {
    after.mode is :picking_line
  }
}

// Line `index` says what's in the boxes, or nothing if she struck it, and no other line changes.
pub spec fn corrects_line(index: Size, desk: Desk, book: Book, outcome: Outcome) -> Bool {
  before = book.ticket(desk.current) else return outcome is :refused
  match outcome {
    :done(some(:write(after))) => gains_correction(index, desk.form, book.setup, before, after)
    :refused => gains_correction(index, desk.form, book.setup, before, none)
    else => false
  }
}

// `written` is the ticket to save, or none if the correction is refused.
pub spec fn gains_correction(
  index: Size,
  form: Form,
  setup: Setup,
  before: Ticket,
  written: Ticket?,
) -> Bool {
  line = before.lines.get(index) else return written is none
  keyed = if strikes(form) { none } else { weighing_keyed(form, setup, last_version(line)) }
  if keyed is none and not strikes(form) { return written is none }
  total = net_weight(before.lines) - net_keyed(line.current) + net_keyed(keyed)
  if before.is_void or is_too_far_over(total, before.heading, before.allowance) {
    return written is none
  }

  after = written else return false
  after.number == before.number
    and after.lines.size == before.lines.size
    and after.lines[index].current == keyed
    and is_judged_alike(before, after)
    and reopens_if(net_keyed(keyed) != net_keyed(line.current), before, after)
    and every other, kept in before.lines { other == index or after.lines[other] == kept }
}

// The heading says what's in the boxes, or the ticket is void if she struck it.
pub spec fn corrects_heading(desk: Desk, book: Book, outcome: Outcome) -> Bool {
  before = book.ticket(desk.current) else return outcome is :refused
  wanted = if strikes(desk.form) { some(before.heading) } else { heading_keyed(desk.form) }
  keyed = wanted else return outcome is :refused
  allowance = if strikes(desk.form) {
    before.allowance
  } else {
    allowance_due(before, keyed, book.setup.allowance)
  }

  if is_too_far_over(net_weight(before.lines), keyed, allowance) { return outcome is :refused }

  :done(some(:write(after))) = outcome else return false
  after.number == desk.current
    and after.heading == keyed
    and records_allowance(before, after, allowance)
    and after.is_void == strikes(desk.form)
    and after.lines == before.lines
    and reopens_if(keyed.sample != before.heading.sample, before, after)
}

// A new ticket has the heading in the boxes, the plant's limits and allowance, and its own number.
pub spec fn opens_ticket(desk: Desk, book: Book, outcome: Outcome) -> Bool {
  keyed = heading_keyed(desk.form) else return outcome is :refused

  :done(some(:write(opened))) = outcome else return false
  opened.heading == keyed
    and opened.limits == book.setup.limits
    and opened.allowance == book.setup.allowance
    and opened.lines.is_empty()
    and opened.loss is none
    and not (opened.is_void or opened.is_example)
    and not book.unreadable.has(opened.number)
    and every other in book.tickets { other.number < opened.number }
}

// The driver goes on the stamp that the ticket has, and its figures stay as they are.
pub spec fn releases_driver(desk: Desk, book: Book, outcome: Outcome) -> Bool {
  before = book.ticket(desk.current) else return outcome is :refused
  grade = before.stamp() else return outcome is :refused
  if before.release is not none or desk.mode is :correcting_line(_) | :correcting_heading {
    return outcome is :refused
  }

  :done(some(:write(after))) = outcome else return false
  after.number == desk.current
    and after.release?.grade == grade
    and after.lines == before.lines
    and has_same_losses(before, after)
    and is_judged_alike(before, after)
}

// A closed ticket is reopened. An open one loses just what its tubs are short by, if that's
// allowed.
pub spec fn closes_or_reopens(desk: Desk, book: Book, outcome: Outcome) -> Bool {
  before = book.ticket(desk.current) else return outcome is :refused
  short = before.heading.sample - net_weight(before.lines)
  is_allowed = 0 < short and short * 1000 <= before.heading.sample * before.allowance
  if before.is_void
      or desk.mode is :correcting_line(_) | :correcting_heading
      or (before.loss is none and not is_allowed) {
    return outcome is :refused
  }

  :done(some(:write(after))) = outcome else return false
  after.number == desk.current
    and after.lines == before.lines
    and is_judged_alike(before, after)
    and if before.loss is none {
      after.loss is some(loss) and loss.weight == short and after.release == before.release
    } else {
      is_reopened(before, after)
    }
}

spec fn is_too_far_over(total: Int, heading: Heading, allowance: Allowance) -> Bool {
  total > heading.sample + allowed_weight(heading.sample, allowance)
}

spec fn last_version(line: Line) -> Weighing? {
  if line.current is none { line.struck.last() } else { line.current }
}

spec fn net_keyed(weighing: Weighing?) -> Int {
  if weighing is some(weighed) { weighed.gross - weighed.tare } else { 0 }
}
