// The page's state. The rules decide what a key does, and this carries it out.
import ./rules/book { Book, Setup }
import ./rules/commands { Command }
import ./rules/desk { Desk, Outcome }
import ./rules/examples { example_tickets }
import ./rules/keys { Key }
import ./rules/modes { Effect }

pub var book = Book { tickets: example_tickets(Clock.now()), setup: Setup {} }
pub var desk = Desk { current: 8, mode: :weighing }
pub var last_key: Key? = none
pub var key_count = 0

pub live current = @desk.current
pub live ticket = @book.ticket(@current)

pub fn press(key: Key) {
  @last_key = key
  @key_count += 1
  conclude(@desk.press(key, @book, Clock.now()))
}

pub fn run(command: Command) { conclude(@desk.run(command, @book, Clock.now())) }

pub fn go_to_box(at: Int) { @desk.form.go_to(at) }

pub fn turn_to(number: Int?) { conclude(@desk.turn_to(number)) }

fn conclude(outcome: Outcome) {
  if outcome is :done(some(effect)) { carry_out(effect) }

  // No key depends on the focus. This is so that a screen reader follows the cursor.
  Window.focus("entry")
}

fn carry_out(effect: Effect) {
  match effect {
    :write(changed) => {
      @book.tickets.retain(other => other.number != changed.number)
      @book.tickets.push(changed)
    }
  }
}
