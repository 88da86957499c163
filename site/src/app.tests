// The page opens on example ticket 8, which has 11.85 kg of its 60 kg left to sort.
import json
import test_tabs { css, open_tab }
import ./page_tests/helpers {
  SilentSpeaker, balance, boxes, hold, key_in, lines, message, range, stamp,
}
import ./rules/examples { example_tickets }
import ./rules/lines as ticket_lines { Weighing }
import ./sound { Speaker }

with test_tabs, Speaker = SilentSpeaker {}

test "a tub is keyed in, and its empty weight comes off" {
  tab = open_tab("/")
  expect balance(tab) == "44.90 kg, 3.25 kg, 11.85 kg, 60.00 kg"
  key_in(tab, "22 6 2.5")
  expect tab.texts(css(".echo")) == ["1.35 kg empty", "Textiles", "1.15 kg net"]
  key_in(tab, " ")
  expect lines(tab).last() == "6 22 Textiles 2.50 1.35 1.15"
  expect balance(tab) == "44.90 kg, 4.40 kg, 10.70 kg, 60.00 kg"
  expect boxes(tab) == ["", "", ""] and message(tab) == "Line 6: Textiles, 1.15 kg net."
}

test "an impossible weight is refused, and can be mended where it stands" {
  tab = open_tab("/")
  key_in(tab, "22 3 25 ")
  expect message(tab)
    == "Refused. The tubs would be 11.80 kg over the sample, and the allowance is 0.60 kg."
  expect boxes(tab) == ["22", "3", "25"] and lines(tab).size == 5
  expect balance(tab) == "44.90 kg, 3.25 kg, 11.85 kg, 60.00 kg"
  key_in(tab, "-.5 ")
  expect balance(tab) == "46.05 kg, 3.25 kg, 10.70 kg, 60.00 kg"
}

test "a held Enter moves on by one box, and the browser keeps its own shortcuts" {
  tab = open_tab("/")
  key_in(tab, "22 3 2")
  tab.press("ctrl+0")
  tab.press("left")
  hold(tab, "enter", 1)
  expect boxes(tab) == ["22", "3", "2"] and lines(tab).size == 5
}

test "a held digit repeats, and so does a held erase" {
  (key, tub) = each(("1", "32111"), ("-", "3"))
  tab = open_tab("/")
  key_in(tab, "321")
  hold(tab, key, 1)
  expect boxes(tab) == [tub, "", ""]
}

test "lingering on the 1 of /1 doesn't add it to a half-typed weight" {
  tab = open_tab("/")
  key_in(tab, "11 1 12.5 22 6 2//")
  hold(tab, "1", 1)
  expect boxes(tab) == ["22", "6", "2"]
}

test "however long she holds the key that brings her back, her line is as she left it" {
  (away, key) = each(
    ("//", "1"),
    ("//", "7"),
    ("//", "9"),
    ("//", "-"),
    ("++", "-"),
    ("++8", "enter"),
    ("**", "*"),
    ("**", "-"),
    ("**3   ", "-"),
    ("**0   ", "-"),
    ("//2", "-"),
    ("//3", "-"),
    ("//4", "-"),
    ("//5 ", "-"),
    ("//6", "-"),
    ("//6", "escape"),
    ("//8", "-"),
    ("//0", "-"),
    ("//0", "enter"),
  )
  tab = open_tab("/")
  key_in(tab, "22 6 2.5{away}")
  hold(tab, key, 8)
  expect boxes(tab) == ["22", "6", "2.5"]
}

test "the stamp lands on the very tub that settles the load" {
  (almost, settling, grade, figure) = each(
    ("11 1 12.29 ", "31 3 .46 ", "Accept", "5.5% to 10.0%"),
    ("21 3 4.5 21 5 4.15 ", "31 5 .46 ", "Downgrade", "10.1% to 20.0%"),
    ("21 7 10.15 ", "31 8 .46 ", "Reject", "20.1% to 25.2%"),
  )
  tab = open_tab("/")
  expect range(tab) == "5.5% to 25.2%"
  key_in(tab, almost)
  expect stamp(tab) == "" and tab.is_visible("Too early to call")
  key_in(tab, settling)
  expect stamp(tab) == grade and range(tab) == figure
}

test "each grade says what it still needs" {
  tab = open_tab("/")
  expect tab.texts(css(".outlook")) == [
    "needs 9.10 kg more clean",
    "needs 3.10 kg clean + 2.76 kg dirty",
    "needs 8.76 kg more dirty",
  ]
  key_in(tab, "11 1 12.3 ")
  expect tab.texts(css(".outlook")) == ["whatever is left", "ruled out", "ruled out"]
}

test "the bar is drawn over the bands that the range reaches into" {
  tab = open_tab("/")
  bar = tab.bounding_box(css(".gauge .span"))
  [accept, _, reject] = tab.bounding_boxes(css(".bands li")) else panic("there are three bands")
  expect (bar.x - (accept.x + accept.width * 5.5 / 10.0)).abs() < 1.0
  expect (bar.x + bar.width - (reject.x + reject.width * 5.2 / 80.0)).abs() < 1.0
  expect tab.name_of(css("#line-1-0 .span")) == "From 0.0% to 59.0%"
  expect tab.name_of(css("#line-3-0 .span")) == "From 3.2% to 40.7%"
}

test "the newest line of a long ticket is in view, until she picks another to correct" {
  var long = copy example_tickets(Clock.now())[7]
  for _ in 0..54 {
    long.add(Weighing { tub: 31, material: :cans, gross: 50, tare: 45 })
  }

  tab = open_tab("/")
  tab.store_file("tickets/8", json.encode(long).bytes)
  tab.reload()
  key_in(tab, "31 3 .5 ")
  (table, newest) = (tab.bounding_box(css(".lines")), tab.bounding_box(css("#line-60-0")))
  expect table.y < newest.y and newest.y + newest.height <= table.y + table.height + 1.0
  key_in(tab, "*2")
  expect table.y < tab.bounding_box(css("#line-2-0")).y < table.y + table.height
}

test "every sheet fits across a phone" {
  tab = open_tab("/")
  tab.resize(390, 800)
  for keys in ["+4 ", "/2", "/3", "/5", "+ "] {
    key_in(tab, keys)
    expect not tab.overflows_horizontally(css("html"))
    expect tab.bounding_box(css(".paper")).width <= 390.0
  }
}

test "what a line counts for fits across a phone" {
  tab = open_tab("/")
  tab.resize(390, 800)
  key_in(tab, "11 1 15.65 ")
  expect not tab.overflows_horizontally(css(".lines"))
}

test "a small laptop shows the tubs under the menu, and all of the blue card" {
  tab = open_tab("/")
  tab.resize(1366, 650)
  key_in(tab, "/0")
  for (outer, inner) in [(css("aside"), css(".tubs")), (css(".blue"), css(".blue > :last-child"))] {
    (frame, last) = (tab.bounding_box(outer), tab.bounding_box(inner))
    expect last.y + last.height <= frame.y + frame.height
  }
}

test "clicking and typing at random breaks nothing" {
  set_time_limit(120s)
  open_tab("/").run_random_steps(60)
}
