// Terms for how far any one save may reach into the book, and where it leaves her.
import ../book { Book, Setup, Tub }
import ../desk { Desk, Outcome }
import ../ticket { Ticket, keeps_record }
import ./plant { applies_allowance, applies_limits, follows_plant }

// What's saved drops nothing from a ticket's record, and only new limits or a new allowance reach
// one that isn't out.
pub spec fn spares_book(desk: Desk, book: Book, outcome: Outcome) -> Bool {
  :done(some(effect)) = outcome else return true
  match effect {
    :write(after) => if book.ticket(after.number) is some(before) {
      after.number == desk.current and keeps_record(before, after)
    } else {
      desk.mode is :opening and not book.unreadable.has(after.number)
    }
    :set_up(setup, changed) => applies_limits(setup.limits, book, changed)
      or (setup.limits == book.setup.limits and changed.is_empty())
      or (setup.limits == book.setup.limits and sets_allowance(desk, book, setup, changed))
    :remove_examples => desk.mode is :removing_examples
    :print => true
  }
}

// A ticket that starts to follow the plant gets its limits. Any other keeps the ones that it has.
pub spec fn writes_right_limits(book: Book, outcome: Outcome) -> Bool {
  :done(some(:write(after))) = outcome else return true
  before = book.ticket(after.number) else return after.limits == book.setup.limits
  has_started = follows_plant(after) and not follows_plant(before)
  after.limits == if has_started { book.setup.limits } else { before.limits }
}

// No tub is added, dropped or reweighed, except the one whose code she has keyed on the list of
// tubs.
pub spec fn spares_tubs(desk: Desk, book: Book, outcome: Outcome) -> Bool {
  :done(some(:set_up(setup, _))) = outcome else return true
  if setup.tubs == book.setup.tubs { return true }
  desk.mode is :setting_tubs and every tub: Tub {
    desk.form.fields[0].text.parse_digits(10) == Int(tub.code)
      or setup.tubs.has(tub) == book.setup.tubs.has(tub)
  }
}

// The plant's allowance changes only in its own box, and then reaches the tickets that follow it.
pub spec fn spares_allowance(desk: Desk, book: Book, outcome: Outcome) -> Bool {
  :done(some(:set_up(setup, changed))) = outcome else return true
  setup.allowance == book.setup.allowance or sets_allowance(desk, book, setup, changed)
}

spec fn sets_allowance(desk: Desk, book: Book, setup: Setup, changed: [Ticket]) -> Bool {
  desk.mode is :setting_allowance and applies_allowance(setup.allowance, book, changed)
}

// After a save, her next keys go to a line or a new ticket, so they can't be taken for more of the
// same. A setting leaves her on the ticket that she had out.
pub spec fn returns_to_ticket(before: Desk, outcome: Outcome, after: Desk) -> Bool {
  :done(some(effect)) = outcome else return true
  after.mode is :opening | :weighing
    and after.current == if effect is :write(ticket) { some(ticket.number) } else { before.current }
}
