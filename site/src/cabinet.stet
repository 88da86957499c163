// What's kept in the browser from one day to the next. Each ticket is a record of its own, so a
// line saves quickly however many there are, and two tabs can work on different ones.
import storage
import ./rules/book { Book, Setup }
import ./rules/desk { Desk }
import ./rules/examples { example_tickets }
import ./rules/ticket { Ticket }

live tickets = storage.records<Ticket>("tickets")
live setup = storage.slot("setup", Setup {}, area: :unsent)
live desk = storage.slot("desk", Desk {}, area: :tab)

// Once a read has failed, any ticket might be on file unseen, and a save could replace it. So from
// then until a reload nothing is saved, even if a later read succeeds, and her work is held here.
var has_stopped_saving = false
var held_tickets = Map<Text, Ticket>()
var held_setup: Setup? = none

task watch_for_failed_read {
  run while @tickets.is_unavailable

  stop_saving()
}

pub live is_loading = @tickets.is_loading
pub live desk_before_reload = @desk.found

pub live book = Book {
  tickets: (if @has_stopped_saving { @held_tickets } else { @tickets.all }).values()
    .sorted_by(ticket => ticket.number),
  setup: @held_setup else @setup.value,
  unreadable: @tickets.unreadable.filter_map(key => key.to_int()),
}

pub live warnings: List<Text> = [
  (
    @has_stopped_saving,
    "The saved tickets can't be read, so nothing is being saved. Try reloading the page.",
  ),
  (
    not @tickets.unreadable.is_empty(),
    "These saved tickets can't be read, and are left out: {@tickets.unreadable.join(", ")}.",
  ),
  (
    @setup.is_unreadable,
    "The saved limits and tubs can't be read, so check the ones that are shown, and the allowance.",
  ),
].filter_map(((applies, text)) => if applies { text } else { none })

pub fn add_examples_if_new() {
  if @book.next_number() > 1 or not @book.setup.wants_examples { return }
  for ticket in example_tickets(Clock.now()) { file(ticket) }
}

pub fn remove_examples() {
  // Another tab may just have changed a setting, which this mustn't undo.
  @setup.read_again()
  set_up(Setup { ..@book.setup, wants_examples: false })
  numbers = @book.tickets.filter(ticket => ticket.is_example).map(ticket => ticket.number)
  for number in numbers { keep(:removal(number)) }
}

pub fn set_up(chosen: Setup) { keep(:setup(chosen)) }

pub fn file(ticket: Ticket) { keep(:ticket(ticket)) }

pub fn remember(current: Desk) { keep(:desk(current)) }

type Change = ticket(Ticket) | removal(number: Int) | setup(Setup) | desk(Desk)

// Every change comes here, so none can be saved once saving has stopped.
fn keep(change: Change) {
  // The task that watches for this may not have had its turn yet.
  if @tickets.is_unavailable { stop_saving() }
  if @has_stopped_saving { hold(change) } else { save(change) }
}

fn stop_saving() {
  if @has_stopped_saving { return }
  @held_tickets = @tickets.all
  @has_stopped_saving = true
}

fn save(change: Change) {
  match change {
    :ticket(ticket) => @tickets.set("{ticket.number}", ticket)
    :removal(number) => @tickets.remove("{number}")
    :setup(chosen) => @setup.set(chosen)
    :desk(current) => @desk.set(current)
  }
}

fn hold(change: Change) {
  match change {
    :ticket(ticket) => @held_tickets["{ticket.number}"] = ticket
    :removal(number) => _ = @held_tickets.swap_remove("{number}")
    :setup(chosen) => @held_setup = chosen
    :desk(_) => {}  // The station has it already.
  }
}
