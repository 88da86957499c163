// A desk catching up with what another tab has done to the book.
import ./bench { after, with_examples }
import ./desk { Desk }

test "a correction is dropped if its line is no longer on file" {
  var desk = copy after("21 4 3 * ").desk
  desk.catch_up(after("").book)
  expect desk == Desk { current: 1, mode: :weighing }
}

test "a tab that slept through the examples' removal doesn't carry their typing to a real ticket" {
  var asleep = with_examples(), awake = with_examples()
  asleep.key_in("+1 33 5 2")
  awake.key_in("/8 1 100 50 ")
  asleep.desk.catch_up(awake.book)
  expect asleep.boxes() == ["", "", ""]
}

// Types over the chosen boxes, and presses Enter after every one.
fn typed_over(texts: [Text], is_chosen: [Bool]) -> Text {
  List.filled_by(texts.size, at => if is_chosen[at] { "{texts[at]} " } else { " " }).join("")
}

test "a change comes out the same however much of it was keyed before another tab's" (
  my_boxes: [Bool; 3],
  their_boxes: [Bool; 3],
  head_start: u8,
) {
  (opener, my_texts, their_texts) = each(
    ("*1 ", "31 5 7", "32 6 8"),
    ("*0 ", "15 208 70", "16 209 80"),
    ("/5", "5 25", "6 26"),
    ("/0", "2", "3"),
  )
  mine = typed_over(my_texts.words().list().map(it => "{it}"), my_boxes)
  theirs = typed_over(their_texts.words().list().map(it => "{it}"), their_boxes)
  pause = head_start % mine.size

  var bench = after("21 4 3 {opener}{mine[..pause]}")
  bench.book = after("21 4 3 {opener}{theirs}").book
  bench.desk.catch_up(bench.book)
  bench.key_in(mine[pause..])
  expect bench == after("21 4 3 {opener}{theirs}{opener}{mine}")
}
