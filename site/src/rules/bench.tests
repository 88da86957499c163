// A desk and its book, with no page round them, for the tests in this folder.
import ./book { Book, Setup }
import ./desk { Desk }
import ./examples { example_tickets }
import ./keys { Key, key_for }
import ./ticket { Ticket }

pub data Bench { desk: Desk = Desk {}, book: Book = Book { tickets: [], setup: Setup {} } }

pub fn Bench.press(edit self, key: Key) {
  :done(some(effect)) = @desk.press(key, @book, Clock.now()) else return
  match effect {
    :write(ticket) => @file(ticket)
    :set_up(setup, changed) => {
      @book.setup = setup
      for ticket in changed { @file(ticket) }
    }
    :remove_examples => {
      @book.setup.wants_examples = false
      @book.tickets.retain(ticket => not ticket.is_example)
      @desk.catch_up(@book)
    }
    :print => {}
  }
}

fn Bench.file(edit self, ticket: Ticket) {
  @book.tickets.retain(other => other.number != ticket.number)
  @book.tickets.push(ticket)
  @book.tickets.sort_by(other => other.number)
}

// A space stands for Enter, and an x for Escape.
pub fn Bench.key_in(edit self, keys: Str) {
  for key in keys.chars {
    @press(if key == 'x' { :cancel } else { key_for("{key}", "") else :enter })
  }
}

pub fn Bench.ticket(self) -> Ticket { @book.ticket(@desk.current) else panic("no ticket is out") }

pub fn Bench.boxes(self) -> List<Text> { @desk.form.fields.map(field => field.text) }

// No. 1 is opened, with a sample of 60 kg, before these keys are pressed.
pub fn after(keys: Str) -> Bench {
  var bench = Bench {}
  bench.key_in("14 207 60 {keys}")
  bench
}

pub fn with_examples() -> Bench {
  book = Book { tickets: example_tickets(Clock.now()), setup: Setup {} }
  Bench { desk: Desk.at_newest(book), book }
}
