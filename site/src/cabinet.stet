// What's kept in the browser from one day to the next. Each ticket is a record of its own, so a
// line saves quickly however many there are, and two tabs can work on different ones.
import storage
import ./rules/book { Book, Setup }
import ./rules/examples { example_tickets }
import ./rules/ticket { Ticket }

live tickets = storage.records<Ticket>("tickets")
live setup = storage.slot("setup", Setup {}, area: :unsent)

// Once a read has failed, any ticket might be on file unseen, and a save could replace it. So from
// then until a reload, her work is held here and nothing is saved, even if a later read succeeds.
var held_tickets: Map<Text, Ticket>? = none
var held_setup: Setup? = none

task hold_after_failed_read {
  run while @tickets.is_unavailable

  if @held_tickets is none { @held_tickets = @tickets.all }
}

pub live is_loading = @tickets.is_loading
pub live is_saving = @held_tickets is none and not @tickets.is_unavailable

pub live book = Book {
  tickets: (@held_tickets else @tickets.all).values().sorted_by(ticket => ticket.number),
  setup: @held_setup else @setup.value,
  unreadable: @tickets.unreadable.filter_map(key => key.to_int()),
}

pub live warnings: List<Text> = [
  (
    not @is_saving,
    "The saved tickets can't be read, so nothing is being saved. Try reloading the page.",
  ),
  (
    not @tickets.unreadable.is_empty(),
    "These saved tickets can't be read, and are left out: {@tickets.unreadable.join(", ")}.",
  ),
  (
    @setup.is_unreadable,
    "The saved limits and tubs can't be read, so check the ones that are shown, and the allowance.",
  ),
].filter_map(((applies, text)) => if applies { text } else { none })

pub fn add_examples_if_new() {
  if @book.next_number() > 1 or not @book.setup.wants_examples { return }
  for ticket in example_tickets(Clock.now()) { file(ticket) }
}

pub fn remove_examples() {
  if not @is_saving {
    @held_setup = Setup { ..@book.setup, wants_examples: false }
    return change_held(it => it.retain((_, ticket) => not ticket.is_example))
  }

  @setup.change(it => it.wants_examples = false)
  numbers = @book.tickets.filter(ticket => ticket.is_example).map(ticket => ticket.number)
  for number in numbers { @tickets.remove("{number}") }
}

pub fn set_up(chosen: Setup) {
  if @is_saving { @setup.set(chosen) } else { @held_setup = chosen }
}

pub fn file(ticket: Ticket) {
  key = "{ticket.number}"
  if @is_saving { @tickets.set(key, ticket) } else { change_held(it => it[key] = ticket) }
}

fn change_held(change: fn(edit Map<Text, Ticket>)) {
  var held = @held_tickets else @tickets.all
  change(edit held)
  @held_tickets = held
}
