// Weighing tubs until the stamp lands. The page opens on example No. 8, which has 11.85 kg of its
// 60 kg left to sort.
import test_tabs { css, open_tab }
import ./helpers { SilentSpeaker, balance, boxes, key_in, lines, message, range, stamp }
import ../sound { Speaker }

with test_tabs, Speaker = SilentSpeaker {}

test "a tub is keyed in, and its empty weight comes off" {
  tab = open_tab("/")
  expect balance(tab) == "44.90 kg, 3.25 kg, 11.85 kg, 60.00 kg"
  key_in(tab, "22 6 2.5")
  expect tab.texts(css(".echo")) == ["1.35 kg empty", "Textiles", "1.15 kg net"]
  key_in(tab, " ")
  expect lines(tab).last() == "6 22 Textiles 2.50 1.35 1.15"
  expect balance(tab) == "44.90 kg, 4.40 kg, 10.70 kg, 60.00 kg"
  expect boxes(tab) == ["", "", ""] and message(tab) == "Line 6: Textiles, 1.15 kg net."
}

test "an impossible weight is refused, and can be mended where it stands" {
  tab = open_tab("/")
  key_in(tab, "22 3 25 ")
  expect message(tab)
    == "Refused. The tubs would be 11.80 kg over the sample, and the allowance is 0.60 kg."
  expect boxes(tab) == ["22", "3", "25"] and lines(tab).size == 5
  expect balance(tab) == "44.90 kg, 3.25 kg, 11.85 kg, 60.00 kg"
  key_in(tab, "-.5 ")
  expect balance(tab) == "46.05 kg, 3.25 kg, 10.70 kg, 60.00 kg"
}

test "the stamp lands on the very tub that settles the load" {
  (almost, settling, grade, figure) = each(
    ("11 1 12.29 ", "31 3 .46 ", "Accept", "5.5% to 10.0%"),
    ("21 3 4.5 21 5 4.15 ", "31 5 .46 ", "Downgrade", "10.1% to 20.0%"),
    ("21 7 10.15 ", "31 8 .46 ", "Reject", "20.1% to 25.2%"),
  )
  tab = open_tab("/")
  expect range(tab) == "5.5% to 25.2%"
  key_in(tab, almost)
  expect stamp(tab) == "" and tab.is_visible("Too early to call")
  key_in(tab, settling)
  expect stamp(tab) == grade and range(tab) == figure
}

test "each grade says what it still needs" {
  tab = open_tab("/")
  expect tab.texts(css(".outlook")) == [
    "needs 9.10 kg more clean",
    "needs 3.10 kg clean + 2.76 kg dirty",
    "needs 8.76 kg more dirty",
  ]
  key_in(tab, "11 1 12.3 ")
  expect tab.texts(css(".outlook")) == ["whatever is left", "ruled out", "ruled out"]
}

test "the bar is drawn over the bands that the range reaches into" {
  tab = open_tab("/")
  bar = tab.bounding_box(css(".gauge .span"))
  [accept, _, reject] = tab.bounding_boxes(css(".bands li")) else panic("there are three bands")
  expect (bar.x - (accept.x + accept.width * 5.5 / 10.0)).abs() < 1.0
  expect (bar.x + bar.width - (reject.x + reject.width * 5.2 / 80.0)).abs() < 1.0
  expect tab.name_of(css("#line-1-0 .span")) == "From 0.0% to 59.0%"
  expect tab.name_of(css("#line-3-0 .span")) == "From 3.2% to 40.7%"
}
