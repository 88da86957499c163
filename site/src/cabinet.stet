// What's kept in the browser from one day to the next. Each ticket is a record of its own, so a
// line saves quickly however many there are, and two tabs can work on different ones.
import storage
import ./rules/book { Book, Setup }
import ./rules/examples { example_tickets }
import ./rules/ticket { Ticket }

live tickets = storage.records<Ticket>("tickets")
live setup = storage.slot("setup", Setup {}, area: :unsent)

pub live is_loading = @tickets.is_loading

pub live book = Book {
  tickets: @tickets.all.values().sorted_by(ticket => ticket.number),
  setup: @setup.value,
  unreadable: @tickets.unreadable.filter_map(key => key.to_int()),
}

pub live trouble: Text? = if @tickets.is_unavailable {
  "This browser can't store tickets, so they'll be lost when the page is closed."
} else if not @tickets.unreadable.is_empty() {
  "These saved tickets can't be read, and are left out: {@tickets.unreadable.join(", ")}."
} else if @setup.is_unreadable {
  "The saved limits and tubs can't be read, so check the ones that are shown, and the allowance."
} else {
  none
}

pub fn add_examples_if_new() {
  if @book.next_number() > 1 or not @book.setup.wants_examples { return }
  for ticket in example_tickets(Clock.now()) { file(ticket) }
}

pub fn remove_examples() {
  @setup.change(it => it.wants_examples = false)
  numbers = @book.tickets.filter(ticket => ticket.is_example).map(ticket => ticket.number)
  for number in numbers { @tickets.remove("{number}") }
}

pub fn set_up(chosen: Setup) { @setup.set(chosen) }

pub fn file(ticket: Ticket) { @tickets.set("{ticket.number}", ticket) }
