import ./bench { Bench, after, with_examples }
import ./grading { Grade }
import ./lines { Weighing }
import ./prompts { prompt_for }
import ./ticket { Ticket }

test "the empty tub's weight comes off the reading" {
  bench = after("21 4 3.9 ")
  expect bench.ticket().tally().dirty == 250 and bench.boxes() == ["", "", ""]
}

test "a line goes whole on the ticket that's out, whichever tub it's in" {
  (tub, tare) = each(
    (11, 320),
    (12, 315),
    (13, 325),
    (21, 140),
    (22, 135),
    (23, 145),
    (31, 45),
    (32, 50),
    (33, 40),
  )
  bench = after("+ 2 2 60 + 3 3 60 +2 {tub} 6 7.25 ")
  weighing = Weighing { tub, material: :textiles, gross: 725, tare }
  expect bench.book.tickets.map(ticket => ticket.lines.size) == [0, 1, 0]
  expect bench.book.tickets[1].lines[0].current == weighing
}

test "doubled Enters change nothing" {
  expect after("  21  4  3.9   ").ticket() == after("21 4 3.9 ").ticket()
}

test "a wrong line stays as it was typed, with the cursor on what's wrong" {
  (line, box, reason) = each(
    ("99 4 3.9", 0, "There's no tub 99."),
    ("21 44 3.9", 1, "There's no material 44."),
    ("21 4 3..9", 2, "A weight is up to 999.99 kg, with at most two decimals."),
    ("21 4 1.4", 2, "Tub 21 weighs 1.40 kg empty, so the scale has to show more than that."),
    ("21 4 62.01", 2, "The tubs would be 0.61 kg over the sample, and the allowance is 0.60 kg."),
  )
  bench = after("{line} ")
  expect bench.boxes().join(" ") == line and bench.desk.form.at == box
  expect bench.desk.notice == Notice { tone: :refused, text: reason }
  expect bench.ticket().lines.is_empty()
}

test "the menu doesn't swallow a point" {
  ticket = after("21 4 5//.5 ").ticket()
  expect ticket.lines.map(line => line.current?.gross else 0) == [550] and ticket.stamp() is none
}

test "the menu doesn't swallow an Enter" {
  keys = each("21// 4 5 ", "21 4 5.// 11 1 9 ")
  expect after(keys) == after(keys.replace("/", ""))
}

test "8 is an ordinary digit once the examples are off the menu" {
  expect after("/8 21 4 2//8").boxes() == ["21", "4", "28"]
}

test "an Enter doesn't answer a question that the menu is covering" {
  expect after("/8/ ").desk.mode == :removing_examples
}

test "a ticket isn't opened on a wrong heading" {
  var bench = Bench {}
  bench.key_in(each("0 207 60 ", "1.5 207 60 ", "14 1000000 60 ", "14 207 0 ", "14 207 1000 "))
  expect bench.book.tickets.is_empty() and bench.desk.notice?.tone == :refused
}

test "a line that was put aside doesn't come back once it's written or cleared" {
  var bench = after("21 4 3" + each("***", "++-", "+++", "//4-", "//7", "++ +1 "))
  expect bench.boxes() == ["21", "4", "3"]
  (key, lines) = each((Key.enter, 1), (Key.cancel, 0))
  bench.press(key)
  bench.press(:enter)
  expect bench.boxes() == ["", "", ""] and bench.ticket().lines.size == lines
}

test "a late line can be corrected, and one that isn't there is refused" {
  var bench = after("31 3 1 ".repeat(11) + "21 4 3 *13 ")
  expect bench.desk.notice == Notice { tone: :refused, text: "There's no line 13 on this ticket." }
  bench.key_in("-2   4 ")
  expect bench.ticket().tally().dirty == 260 and bench.ticket().tally().clean == 605
}

test "with no truck waiting, a second + stays on her ticket" {
  expect after("11 1 60 /1++").desk.current == 1
}

const bursts: List<Text> = [
  " ", " ", " ", "-", "*", "+", "/", ".", "0", "1", "2", "3", "4", "5", "6", "7", "8", "31 4 5 ",
  "11 1 12.5 ", "**", "++", "//", "9", "/9", "11 1 14.8 ", "31 4 .9 ", "/00 ", "/03 ",
]

test "however the pad is mashed, each box has its caption and all of it survives a reload" (
  picks: List<u8>,
) {
  var bench = with_examples()
  for pick in picks {
    bench.key_in(bursts[pick % bursts.size])
    desk = bench.desk
    shown = if desk.mode.has_boxes() and not desk.is_menu_open { desk.form.fields.size } else { 0 }
    expect prompt_for(desk, bench.book).captions.size == shown
    expect json.try_decode<Desk>(json.encode(desk)) == Desk { ..desk, notice: none }
  }

  for ticket in bench.book.tickets {
    expect json.try_decode<Ticket>(json.encode(ticket)) == ticket
  }
}

test "no two tickets ever have the same number, even if the first has been removed" (
  picks: List<u8>,
) {
  jobs: List<Text> = ["+ 1 1 20 ", "/8 ", "*0 0 ", "++"]
  var bench = with_examples()
  var used = Set<Int>()
  for pick in picks {
    for ticket in bench.book.tickets { used.add(ticket.number) }
    bench.key_in(jobs[pick % jobs.size])
    bench.press(:cancel)
    expect not used.has(bench.book.next_number())
  }
}

const stamp_movers: List<Text> = [
  "11 1 12.5 ", "21 5 11 ", "* 0 ", "*    ", "*0 0 ", "*0   70 ", "*0   60 ", "/55 11 ", "/526 70 ",
  "/510 20 ", "++", "11 1 12.2 21 5 4 ", "/9",
]

test "she hears of every stamp that lands or is withdrawn, on any ticket" (picks: List<u8>) {
  var bench = with_examples()
  for key in picks.map(pick => stamp_movers[pick % stamp_movers.size]).join("x").chars {
    before = bench.book.tickets.map(ticket => ticket.stamp())
    bench.key_in("{key}")
    var moved = List<Grade?>()
    for at, ticket in bench.book.tickets {
      if ticket.stamp() != before[at] { moved.push(before[at]) }
    }

    if moved.is_empty() { continue }
    expect bench.desk.notice?.tone.name
      == if moved.all(was => was is none) { "stamped" } else { "withdrawn" }
  }
}
