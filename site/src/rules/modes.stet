// The things that she can be doing, and what Enter does in each.
import ./amounts { kilos }
import ./book { Book }
import ./entries { read_heading, read_weighing }
import ./form { Form }
import ./ticket { Ticket }

pub type Mode = opening | weighing

pub type Tone = done | stamped | withdrawn | refused

pub data Notice { tone: Tone, text: Text }

// What a key asks the page to do. Nothing else changes the book.
pub type Effect = write(Ticket)

// Where the desk goes next.
pub type Destination = ticket(Int?)

pub data Step { to: Destination, effect: Effect? = none, notice: Notice? = none }

pub fn submit(mode: Mode, form: Form, current: Int?, book: Book, now: Moment) -> Step {
  match mode {
    :opening => open_ticket(form, book, now)
    :weighing => add_line(form, book.ticket(current) else return Step { to: :ticket(none) }, book)
  }
}

fn open_ticket(form: Form, book: Book, now: Moment) -> Step {
  ticket = Ticket(book.next_number(), now, read_heading(form), book.setup.limits)
  written(
    ticket,
    ticket,
    "Ticket {ticket.number} is open, with {kilos(ticket.heading.sample)} kg to sort.",
  )
}

fn add_line(form: Form, before: Ticket, book: Book) -> Step {
  weighing = read_weighing(form, book.setup)
  var ticket = before
  ticket.add(weighing)
  written(
    before,
    ticket,
    "Line {ticket.lines.size}: {weighing.material.label}, {kilos(weighing.net())} kg net.",
  )
}

// Saves a changed ticket, and says so if the change has moved its stamp.
fn written(before: Ticket, after: Ticket, report: Str) -> Step {
  var notice = Notice { tone: :done, text: report }
  if before.stamp() != after.stamp() {
    if before.stamp() is some(grade) {
      notice.text.add(" The {grade.name} stamp is withdrawn.")
      if before.release is not none { notice.text.add(" The driver was already released on it.") }
    }

    if after.stamp() is some(grade) { notice.text.add(" The load is {grade.past}.") }
    notice.tone = if before.stamp() is none { :stamped } else { :withdrawn }
  }

  Step { to: :ticket(after.number), effect: :write(after), notice }
}
