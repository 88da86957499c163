// A /, * or + in the middle of her typing, in every set of boxes.
import ./bench { after }
import ./desk { Desk }
import ./form { Form }
import ./keys { Key }
import ./modes { Mode }

// Each set of boxes, with some of her typing in it. In the last three, the cursor has moved on to
// text that the page filled in.
const entries_under_way: List<Text> = [
  "21 4 2", "21 ", "+ 1 1 6", "*1", "*1   4", "*0   7", "+1", "/31", "/41", "/5 3", "/67 2", "/02",
  "*1 22 ", "*0 15 ", "/55 ",
]

test "in any set of boxes, one sign only lands, and what she types on saves nothing" {
  before = after("21 4 3 " + entries_under_way[each(0..entries_under_way.size)])
  (sign, at) = (each("/", "*", "+"), before.desk.form.at)
  var bench = copy before
  bench.key_in("{sign}7")
  expect bench.boxes()[at] == "{before.desk.form.fields[at].typed()}{sign}7"
  bench.key_in(" 1 2 ")
  expect bench.book == before.book and bench.desk.mode == before.desk.mode
}

test "in any set of boxes, a sign pressed twice does what one press does with nothing typed" {
  before = after("21 4 3 " + entries_under_way[each(0..entries_under_way.size)])
  sign = each("/", "*", "+")
  var twice = copy before, once = copy before
  twice.key_in(sign.repeat(2))
  once.desk.form = Form.blank(before.desk.form.fields.size)
  once.key_in(sign)
  expect Desk { ..twice.desk, form: once.desk.form, drafts: once.desk.drafts } == once.desk
  if twice.desk.mode == before.desk.mode {
    expect twice.desk.form == Form { ..before.desk.form, standing: once.desk.form.standing }
  }
}

test "text that the page filled in isn't her typing, and nor is a line that's put aside" {
  (keys, mode) = each(
    ("*1   *", Mode.weighing),
    ("/5 +", Mode.parking),
    ("21**+", Mode.parking),
    ("21//+", Mode.parking),
  )
  expect after("21 4 3 {keys}").desk.mode == mode
}

test "only the sign that ends the current box is taken back" {
  (keys, boxes) = each(("2+*+", "2+*+,,"), ("2/5/", "2/5/,,"), ("2+ +", "2+,+,"), ("2+//-", "2+,,"))
  expect after(keys).boxes().join(",") == boxes
}

test "Enter puts the cursor on a sign in an earlier box" {
  bench = after("21 +4 3 ")
  expect bench.desk.form.at == 1 and bench.desk.notice?.tone == :refused
}

test "a 0 strikes nothing out while another box has a sign in it" {
  var bench = after("21 4 3 *{each(0, 1)} 0")
  for key in [Key.next, :park, :previous, :enter] { bench.press(key) }
  expect bench.book == after("21 4 3 ").book and bench.desk.notice?.tone == :refused
}

test "the page's text comes back from under her signs, with another tab's change to it" {
  var bench = after("21 4 3 *1 22  +/")
  bench.book = after("21 4 3 *1   9 ").book
  bench.desk.catch_up(bench.book)
  bench.key_in("/-+")
  expect bench.boxes() == ["22", "4", "9.00"]
}
