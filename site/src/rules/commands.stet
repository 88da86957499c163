// The menu: / and then a digit.
import ./amounts { kilos }
import ./book { Book }
import ./entries { no_ticket, ticket_out }
import ./modes { Step, errand, written }
import ./settings { allowance_form, limits_form, toggle_sound }
import ./ticket { Ticket }
import ./form { Form }

pub table Command | digit: Char | label: Str {
  release         | '1'         | "Release driver"
  print           | '2'         | "Print slip"
  compare         | '3'         | "Earlier loads"
  browse          | '4'         | "All tickets"
  limits          | '5'         | "Limits"
  tubs            | '6'         | "Tubs"
  sound           | '7'         | "Sound on or off"
  remove_examples | '8'         | "Remove examples"
  close_or_reopen | '9'         | "Close out sample"
  allowance       | '0'         | "Allowance"
}

// What the command would do, with this ticket out.
pub fn Command.label_for(self, ticket: Ticket?) -> Text {
  if self is :close_or_reopen and ticket is some(out) and out.is_closed() {
    "Reopen sample"
  } else {
    @label
  }
}

pub fn menu(book: Book) -> List<Command> {
  Command.all.filter(command => command != :remove_examples or book.setup.wants_examples)
}

pub fn command_for(digit: Char, book: Book) -> Command? {
  menu(book).first_where(it => it.digit == digit)
}

pub fn Command.step(self, current: Int?, book: Book, now: Moment) -> Step {
  match self {
    :release => release(ticket_out(current, book), now)
    :print | :compare if book.ticket(current) is none => fail no_ticket
    :print => errand(:printing)
    :compare => errand(:comparing(0))
    :browse => errand(:browsing(0))
    :limits => errand(:setting_limits, form: limits_form(book.setup.limits))
    :tubs => errand(:setting_tubs, form: Form.blank(2))
    :sound => toggle_sound(current, book.setup)
    :remove_examples => errand(:removing_examples)
    :close_or_reopen => close_or_reopen(ticket_out(current, book))
    :allowance => errand(:setting_allowance, form: allowance_form(book.setup.allowance))
  }
}

fn release(before: Ticket, now: Moment) -> Step {
  var ticket = before
  ticket.release_driver(now)
  written(before, ticket, "Truck {ticket.heading.truck} is released.", hint: :next_truck)
}

fn close_or_reopen(before: Ticket) -> Step {
  var ticket = before
  if before.is_closed() {
    ticket.reopen()
    written(
      before,
      ticket,
      "The sample is reopened, with {kilos(ticket.tally().unsorted)} kg unsorted.",
    )
  } else {
    ticket.close_out()
    written(before, ticket, "The sample is closed out, with {kilos(ticket.tally().lost)} kg lost.")
  }
}
