// Keys that are typed on top of a refused entry, of every kind.
import json
import ./bench { after }
import ./desk { Desk }
import ./hints { notice_text }
import ./keys { Key }

test "typing on past a refusal loses neither line's keys, and enters nothing" {
  bench = after("99 4 3.9 11 1 20 ")
  expect bench.boxes() == ["9911", "41", "3.920"] and bench.ticket().lines.is_empty()
}

// Each kind of entry that saves something, as far as the key that's refused.
const refused_entries: List<Text> = [
  "21 4 0 ", "2 4 3 ", "+ 1 1 0 ", "+ 0 1 6 ", "*1   0 ", "*0   1 ", "/525  ", "/5 1 ", "/60 2 ",
  "/67 . ", "/05.1 ", "/0. ", "*1 +", "*0 +", "*1   4++", "*1 /1", "*0 /4",
]

type Move = add_digit | erase | enter | step_back | open_menu | turn_away | command | click | reload

test "what's typed on top of a refused entry is saved only once she has erased" (
  moves: List<Move>,
) {
  var bench = after("21 4 3 " + refused_entries[each(0..refused_entries.size)])
  var has_added = false, has_erased = false
  for move in moves {
    before = bench.desk.form
    match move {
      :add_digit => bench.key_in("1")
      :erase => bench.key_in("-")
      :step_back => bench.press(:previous)
      :open_menu => if bench.desk.shows_typing() { bench.key_in("//-") }
      :turn_away if bench.desk.mode.is_main_work() => bench.key_in("++-")
      :turn_away | :command | :click => if bench.desk.mode.is_correction() {
        presses = if bench.desk.shows_typing() { 2 } else { 1 }
        if move is :turn_away { bench.key_in("+".repeat(presses)) }
        if move is :command { bench.key_in("{"/".repeat(presses)}9") }
        if move is :click { _ = bench.desk.turn_to(none) }
        (has_added, has_erased) = (has_added and not has_erased, false)
      }
      :reload => bench.desk = json.decode<Desk>(json.encode(bench.desk))
      :enter => {
        for _ in before.fields { bench.press(:next) }
        outcome = bench.desk.press(:enter, bench.book, Clock.now())
        if outcome is :typed { continue }
        must_erase = has_added and not has_erased
        expect outcome is :refused or not must_erase
        notice = bench.desk.notice else panic("she is told how each entry ends")
        expect notice_text(notice, bench.desk, bench.book).contains("Erase first") == must_erase
        if outcome is :done(_) { return }
        (has_added, has_erased) = (must_erase, false)
      }
    }

    if bench.desk.form.is_blank() { return }
    if move is :add_digit { has_added = true }
    if move is :erase and bench.desk.form.fields != before.fields { has_erased = true }
  }
}

test "a - that only steps back or closes the menu hasn't erased anything" {
  var bench = after("21 4 ")
  for key in [Key.previous, :erase, :next] { bench.press(key) }
  bench.key_in(each("3 - 4  ", "3 4//-  "))
  expect bench.boxes() == ["21", "4", "3"] and bench.ticket().lines.is_empty()
}

test "Escape clears a refused entry, and the next one owes nothing to it" {
  expect after("21 4 0 11 x21 4 3 ") == after("21 4 3 ")
}

test "a refused number that only picks a ticket can be added to" {
  expect after("+ 2 2 60 +0 1 ").desk.current == 1
}

test "in a correction, what she types between the two presses of a + isn't counted as added" {
  var bench = after("21 4 3 *1 22+ 5")
  for key in [Key.previous, :park, :next, :enter, :enter] { bench.press(key) }
  expect bench == after("21 4 3 *1 22 5  ")
}
