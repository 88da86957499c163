// The page's state. Every key and every click comes through `press`.
import ./rules/book { Book, Setup }
import ./rules/desk { Desk }
import ./rules/examples { example_tickets }
import ./rules/keys { Key }
import ./rules/modes { Effect }

pub var book = Book { tickets: example_tickets(Clock.now()), setup: Setup {} }
pub var desk = Desk { current: 8, mode: :weighing }

pub live ticket = @book.ticket(@desk.current)

pub fn press(key: Key) {
  if @desk.press(key, @book, Clock.now()) is :done(some(effect)) { carry_out(effect) }
}

fn carry_out(effect: Effect) {
  match effect {
    :write(changed) => {
      @book.tickets.retain(other => other.number != changed.number)
      @book.tickets.push(changed)
    }
  }
}
