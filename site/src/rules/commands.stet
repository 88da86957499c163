// The menu: / and then a digit.
import ./book { Book }
import ./entries { ticket_out }
import ./modes { Step, written }
import ./ticket { Ticket }

pub table Command | digit: Char | label: Str {
  release         | '1'         | "Release driver"
}

pub fn command_for(digit: Char) -> Command? { Command.all.first_where(it => it.digit == digit) }

pub fn Command.step(self, current: Int?, book: Book, now: Moment) -> Step {
  match self {
    :release => release(ticket_out(current, book), now)
  }
}

fn release(before: Ticket, now: Moment) -> Step {
  var ticket = before
  ticket.release_driver(now)
  written(before, ticket, "Truck {ticket.heading.truck} is released. Press + for the next truck.")
}
