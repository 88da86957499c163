// What the last Enter does in each mode. These only read, so a refusal can't leave work half done.
import ./amounts { Weight, kilos }
import ./book { Book }
import ./corrections
import ./desk { Desk }
import ./entries { mistake, read_heading, read_weighing, ticket_out }
import ./form { Form }
import ./lines { Weighing }
import ./modes { Mode, Step, errand, written }
import ./settings
import ./terms/reach { spares_allowance, spares_book, spares_tubs, writes_right_limits }
import ./terms/writing { gains_line }
import ./ticket { Ticket }

pub fn submit(mode: Mode, form: Form, current: Int?, book: Book, now: Moment) -> Step {
  // The only way back to a line is through its ticket, which brings back what she had typed there.
  claim if succeeds and result.to is :errand(next, _) { not next.is_main_work() }
  spec desk = Desk { current, mode, form }
  claim if succeeds { spares_book(desk, book, :done(result.effect)) }
  claim if succeeds { spares_tubs(desk, book, :done(result.effect)) }
  claim if succeeds { spares_allowance(desk, book, :done(result.effect)) }
  claim if succeeds { writes_right_limits(book, :done(result.effect)) }

  match mode {
    :opening => open_ticket(form, book, now)
    :weighing => add_line(form, ticket_out(current, book), book)
    :picking_line => corrections.pick(form.text(0), ticket_out(current, book))
    :correcting_line(index) =>
      corrections.correct_line(index, form, ticket_out(current, book), book.setup)
    :correcting_heading => corrections.correct_heading(form, ticket_out(current, book), book.setup)
    :removing_examples => Step { to: :ticket(current), effect: :remove_examples }
    :printing => Step { to: :ticket(current), effect: :print }
    :parking if form.is_blank() => Step { to: :ticket(none) }
    :comparing(turns) if form.is_blank() => errand(:comparing(turns + 1))
    :browsing(turns) if form.is_blank() => errand(:browsing(turns + 1))
    :parking | :comparing(_) | :browsing(_) => fetch(form.text(0), book)
    :setting_limits => settings.change_limits(form, current, book)
    :setting_allowance => settings.change_allowance(form, current, book)
    :setting_tubs => settings.change_tub(form, current, book.setup)
  }
}

fn fetch(typed: Str, book: Book) -> Step {
  ticket = book.ticket(typed.parse_digits(10)) else fail mistake(0, "There's no ticket {typed}.")
  Step { to: :ticket(ticket.number) }
}

fn open_ticket(form: Form, book: Book, now: Moment) -> Step {
  heading = read_heading(form)
  ticket = Ticket(book.next_number(), now, heading, book.setup.limits, book.setup.allowance)
  report = "Ticket {ticket.number} is open, with {kilos(ticket.heading.sample)} kg to sort."
  written(ticket, ticket, report)
}

fn add_line(form: Form, before: Ticket, book: Book) -> Step {
  claim if succeeds {
    result.effect is some(:write(after)) and gains_line(form, book, before, after)
  } else {
    gains_line(form, book, before, none)
  }

  weighing = read_weighing(form, book.setup)
  var ticket = before
  ticket.add(weighing)
  written(before, ticket, line_report(ticket.lines.size, weighing, ticket.counts().last()?.part))
}

fn line_report(number: Int, weighing: Weighing, part: Weight?) -> Text {
  report = "Line {number}: {weighing.material.label}, {kilos(weighing.net())} kg net"
  if part is some(weight) { "{report}, which counts for {kilos(weight)} kg." } else { "{report}." }
}
