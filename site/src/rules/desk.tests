import ./book { Setup }
import ./keys { key_for }
import ./ticket { Ticket }

// A desk and its book, with no page round them.
data Bench { desk: Desk = Desk {}, book: Book = Book { tickets: [], setup: Setup {} } }

fn Bench.press(edit self, key: Key) {
  if @desk.press(key, @book, Clock.now()) is :done(some(:write(ticket))) {
    @book.tickets.retain(other => other.number != ticket.number)
    @book.tickets.push(ticket)
    @book.tickets.sort_by(other => other.number)
  }
}

// A space stands for Enter.
fn Bench.key_in(edit self, keys: Str) {
  for key in keys.chars { @press(key_for("{key}", "") else :enter) }
}

fn Bench.ticket(self) -> Ticket { @book.ticket(@desk.current) else panic("no ticket is out") }

fn Bench.boxes(self) -> List<Text> { @desk.form.fields.map(field => field.text) }

fn after(keys: Str) -> Bench {
  var bench = Bench {}
  bench.key_in("14 207 60 {keys}")
  bench
}

test "the empty tub's weight comes off the reading" {
  bench = after("21 4 3.9 ")
  expect bench.ticket().tally().dirty == 250 and bench.boxes() == ["", "", ""]
}

test "doubled Enters change nothing" {
  expect after("  21  4  3.9   ").ticket() == after("21 4 3.9 ").ticket()
}

test "a wrong line stays as it was typed, with the cursor on what's wrong" {
  (line, box, reason) = each(
    ("99 4 3.9", 0, "There's no tub 99."),
    ("21 44 3.9", 1, "There's no material 44."),
    ("21 4 3..9", 2, "A weight is up to 999.99 kg, with at most two decimals."),
    ("21 4 1.4", 2, "Tub 21 weighs 1.40 kg empty, so the scale has to show more than that."),
    ("21 4 61.41", 2, "That's 60.01 kg net, but only 60.00 kg of the sample is left for it."),
  )
  bench = after("{line} ")
  expect bench.boxes().join(" ") == line and bench.desk.form.at == box
  expect bench.desk.notice == Notice { tone: :refused, text: reason }
  expect bench.ticket().lines.is_empty()
}

test "typing on past a refusal loses neither line's keys, and enters nothing" {
  bench = after("99 4 3.9 11 1 20 ")
  expect bench.boxes() == ["9911", "41", "3.920"] and bench.ticket().lines.is_empty()
}

test "a ticket isn't opened on a wrong heading" {
  var bench = Bench {}
  bench.key_in(each("0 207 60 ", "1.5 207 60 ", "14 1000000 60 ", "14 207 0 ", "14 207 1000 "))
  expect bench.book.tickets.is_empty() and bench.desk.notice?.tone == :refused
}
