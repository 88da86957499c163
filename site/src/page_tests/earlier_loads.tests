// A route's earlier loads and their average, and the list of all tickets.
import test_tabs { BrowserTab, css, open_tab }
import ./helpers { SilentSpeaker, balance, boxes, key_in, lines, message, on_ticket_9, stamp }
import ../sound { Speaker }

with test_tabs, Speaker = SilentSpeaker {}

test "a route's sheet has this load and its earlier ones, and no other route's" {
  tab = open_tab("/")
  key_in(tab, "/3")
  expect tab.is_visible("4 earlier loads: 2 accepted, 1 downgraded, 1 rejected.")
  expect tab.texts(css(".loads tbody tr")) == [
    "8 Mar 1 14 207 Not called Film, bags 5.5–25.2%",
    "6 Feb 22 14 211 Reject Film, bags 22.7–43.1%",
    "4 Feb 15 14 207 Downgrade Film, bags 12.7–18.2%",
    "2 Feb 8 14 211 Accept Film, bags 6.1–9.3%",
    "1 Feb 1 14 207 Accept Film, bags 2.2–8.2%",
  ]
  expect tab.name_of(css(".loads .marked .span")) == "From 5.5% to 25.2%"
  expect tab.texts(css(".comparison .bar.before")) == ["5.9", "3.3", "0.0", "1.7", "0.0", "0.0"]
  expect tab.texts(css(".comparison .bar.now")) == ["3.2", "2.3", "0.0", "0.0", "0.0", "0.0"]
}

test "void and later loads aren't counted as earlier ones" {
  tab = open_tab("/")
  key_in(tab, "+2 *0 0 +4 /3")
  expect tab.is_visible("1 earlier load: 1 accepted.")
  key_in(tab, "1 /3")
  expect tab.is_visible("This is the route's first load.")
  key_in(tab, "/4")
  expect tab.texts(css(".loads td:nth-child(5)"))
    == ["Not called", "Not called", "Reject", "Downgrade", "Downgrade", "Accept", "Void", "Accept"]
}

test "the examples aren't counted against a real truck's route" {
  tab = open_tab("/")
  key_in(tab, "+ 14 500 60 /3")
  expect tab.texts(css(".track-record")) == ["This is the route's first load."]
}

test "a listed ticket is brought out by its number, and - goes back to her typing" {
  tab = open_tab("/")
  key_in(tab, "21 4//3 -")
  expect boxes(tab) == ["21", "4", ""]
  key_in(tab, "//46 ")
  expect stamp(tab) == "Reject"
}

test "a full page of loads fits a small laptop, and Enter turns to the rest" {
  set_time_limit(120s)
  tab = open_tab("/")
  tab.resize(1366, 650)
  key_in(tab, "+ 14 1 9 31 4 9 /1".repeat(7) + "/3")
  expect tab.texts(css(".loads td:first-child")) == ["15", "14", "13", "12", "11", "10"]
  table = tab.bounding_box(css(".loads"))
  rows = tab.bounding_boxes(css(".loads tbody tr"))
  expect rows.all(row => row.y + row.height <= table.y + table.height)
  key_in(tab, " ")
  expect tab.texts(css(".loads td:first-child")) == ["9"]
  expect tab.is_visible("Page 2 of 2 · Enter turns the page")
  key_in(tab, "9")
  expect tab.is_visible("Page 2 of 2")
}

test "the comparison's bars are as tall as their figures" {
  tab = open_tab("/")
  key_in(tab, "/3")
  film_before = tab.bounding_box(css(".comparison li:first-child .before div"))
  film_now = tab.bounding_box(css(".comparison li:first-child .now div"))
  expect (film_now.height / film_before.height - 3.2 / 5.9).abs() < 0.01
}

// What the average is of, and then its figure for film.
fn film_average(tab: BrowserTab) -> List<Text> {
  tab.texts(css(".comparison h2 .before")) + tab.texts(css(".comparison li:first-child .before"))
}

test "a parked load with no stamp is listed and counted, but isn't in the average" {
  tab = on_ticket_9()
  key_in(tab, "21 4 19.4 + 1 2 60 + 1 3 60 /3")
  expect film_average(tab) == ["Average of 1 stamped load", "30.0"]
  expect tab.is_visible("2 earlier loads: 1 rejected, 1 not called.")
  expect tab.texts(css(".loads td:first-child")) == ["11", "10", "9"]
}

test "with no stamped earlier load there's no average, but this load's figures still show" {
  tab = on_ticket_9()
  key_in(tab, each("21 4 3.9 + 1 2 60 ", "") + "31 5 1.65 /3")
  expect film_average(tab) == ["No average yet"]
  expect tab.texts(css(".comparison .bar.now")) == ["0.0", "2.0", "0.0", "0.0", "0.0", "0.0"]
}

test "the average is a share of the samples added together, rounded up once" {
  tab = open_tab("/")
  key_in(tab, "+ 1 1 100 21 4 2.41 11 1 98.2 + 1 2 50 21 4 3.36 11 1 49.2 + 1 3 60 /3")
  expect film_average(tab) == ["Average of 2 stamped loads", "2.0"]
}

test "the average goes by what lines count for, and by the whole of a sample that's closed out" {
  tab = on_ticket_9()
  key_in(tab, "11 1 57.2 21 4 7.7 31 5 .65 ")
  expect message(tab) == "Line 3: Food waste, 0.20 kg net, which counts for 0.00 kg."
  expect lines(tab)[1] == "2 21 Film, bags 7.70 1.40 6.30 6.00"
  key_in(tab, "+ 1 2 40 21 5 3.4 11 1 40.8 /9")
  expect balance(tab) == "37.60 kg, 2.00 kg, 0.40 kg, 0.00 kg, 40.00 kg"
  key_in(tab, "+ 1 3 60 /3")
  expect film_average(tab) == ["Average of 2 stamped loads", "6.0"]
  expect tab.texts(css(".comparison .bar.before"))[1] == "2.0"
}
