// Adding a tub to the list, reweighing one and taking one off.
import test_tabs { css, open_tab }
import ./helpers { SilentSpeaker, boxes, key_in, lines, message, stamp }
import ../sound { Speaker }

with test_tabs, Speaker = SilentSpeaker {}

test "a reweighed tub counts for new lines, and not for a correction of an old one" {
  tab = open_tab("/")
  key_in(tab, "/631 .6 /67 2 /6")
  expect tab.texts(css(".tub-list div")).first() == "Tub 7 2.00 kg"
  key_in(tab, "-31 3 1 7 3 3 *3  6  ")
  expect lines(tab)[3] == "3 31 Textiles 2.35 0.45 1.90"
  expect lines(tab)[6..] == ["6 31 Cans 1.00 0.60 0.40", "7 7 Cans 3.00 2.00 1.00"]
}

test "a tub that's off the list is refused" {
  tab = open_tab("/")
  key_in(tab, "/631 0 31 3 1 ")
  expect message(tab) == "Refused. There's no tub 31." and boxes(tab) == ["31", "3", "1"]
}

test "a line that's keyed straight after reweighing a tub is a line" {
  tab = open_tab("/")
  key_in(tab, "/613 3.3 ")
  told = (message(tab), tab.is_visible("No. 0008"))
  key_in(tab, "11 1 12.5 ")
  expect tab.texts(css(".tubs div"))[..3] == ["11 3.20", "12 3.15", "13 3.30"]
  expect lines(tab).last() == "6 11 Paper, card 12.50 3.20 9.30" and stamp(tab) == "Accept"
  expect told == ("Tub 13 weighs 3.30 kg empty. It was 3.25 kg.", true)
}

test "taking a tub off brings her back to her half-typed line" {
  tab = open_tab("/")
  key_in(tab, "11 1 12//633 0 ")
  expect boxes(tab) == ["11", "1", "12"]
  expect message(tab) == "Tub 33 is off the list. It was 0.40 kg."
  key_in(tab, ".5 ")
  expect lines(tab).last() == "6 11 Paper, card 12.50 3.20 9.30"
}

test "a tub that wasn't listed has no old weight to give" {
  (keys, told) = each(("7 2 ", "Tub 7 weighs 2.00 kg empty."), ("7 0 ", "Tub 7 is off the list."))
  tab = open_tab("/")
  key_in(tab, "/6{keys}")
  expect message(tab) == told
}
