// Slipped fingers and missed buzzes. The page opens on example No. 8.
import test_tabs { css, open_tab }
import ../page_tests/helpers {
  SilentSpeaker, balance, boxes, hold, key_in, lines, message, on_ticket_9, particulars, range,
  stamp,
}
import ../sound { Speaker }

with test_tabs, Speaker = SilentSpeaker {}

test "a weight with a stray / in it is refused, and can be mended" {
  tab = on_ticket_9()
  key_in(tab, "21 4 2/7.5 ")
  expect boxes(tab) == ["21", "4", "2/7.5"] and tab.is_visible("No tubs have been weighed yet.")
  expect message(tab).starts_with("Refused.")
  key_in(tab, "----7.5 ")
  expect lines(tab) == ["1 21 Film, bags 27.50 1.40 26.10"]
  expect range(tab) == "43.5% to 100.0%" and stamp(tab) == "Reject"
  expect Speaker.play.calls.map(call => call.args.tone.name)
    == ["done", "refused", "refused", "stamped"]
}

test "a stray / doesn't set the limits, and a stray + doesn't turn to another truck" {
  tab = on_ticket_9()
  key_in(tab, "21 4 1/5.5 21 ")
  expect boxes(tab) == ["21", "4", "1/5.521"]
  expect tab.texts(css(".bands span:first-child"))
    == ["Accept 0 to 10.0%", "Downgrade to 20.0%", "Reject to 100%"]
  key_in(tab, "x21 4 2.+7 21 4 3 ")
  expect boxes(tab) == ["21", "4", "2.+72143"]
  expect tab.is_visible("No. 0009") and tab.is_visible("No tubs have been weighed yet.")
  tab.click(css(".stubs button", showing: "No. 7"))
  expect tab.is_visible("No. 0007") and lines(tab).size == 3
}

test "a stray * doesn't overwrite an earlier line, and nor does a correction with a sign in it" {
  tab = on_ticket_9()
  key_in(tab, "21 4 3.9 21 4 2.*1 11 1 13.2 ")
  expect message(tab).starts_with("Refused.")
  key_in(tab, "x*1 21 4 2/7.5 ")
  expect message(tab).starts_with("Refused.")
  key_in(tab, "**")
  expect boxes(tab) == ["", "", ""] and lines(tab) == ["1 21 Film, bags 3.90 1.40 2.50"]
}

test "+ twice parks a half-typed line, which comes back as she left it" {
  tab = on_ticket_9()
  key_in(tab, "21 4 2++7 ")
  expect tab.is_visible("No. 0007")
  key_in(tab, "+9 ")
  expect tab.is_visible("No. 0009") and boxes(tab) == ["21", "4", "2"]
  key_in(tab, ".5 ")
  expect lines(tab) == ["1 21 Film, bags 2.50 1.40 1.10"]
}

test "/ twice releases the driver with a line half typed, and so does one click on the menu" {
  tab = open_tab("/")
  key_in(tab, "11 1 12.5 31 4")
  expect stamp(tab) == "Accept"
  if each(true, false) {
    key_in(tab, "//1")
  } else {
    tab.click(css(".commands button", showing: "Release driver"))
  }

  expect tab.is_visible("Driver released 9:00 AM") and boxes(tab) == ["31", "4", ""]
}

test "a sign that's held down counts as one press" {
  sign = each("/", "*", "+")
  tab = open_tab("/")
  key_in(tab, "21")
  hold(tab, sign, 1)
  expect boxes(tab) == ["21{sign}", "", ""]
}

test "she is told to press a sign again only while that would take it out" {
  tab = open_tab("/")
  key_in(tab, "2+")
  expect message(tab)
    == "Refused. A sign can't be part of an entry. Erase the +, or press it again if you meant it."
  key_in(tab, "1")
  expect message(tab).ends_with("entry. Erase the +, or press Esc to drop the entry.")
  tab.reload()
  expect message(tab) == "Erase the +, or press Esc to drop the entry."
  key_in(tab, "--")
  expect message(tab).starts_with("Key the tub")
}

test "each hint names presses that work just then, even in a notice that she has typed past" {
  (keys, hint, presses, outcome) = each(
    ("11 1 12.5 ", "accepted. Press / then 1 to", "/1", "Driver released 9:00 AM"),
    ("11 1 12.5 3", "accepted. Press / twice then 1 to", "//1", "Driver released 9:00 AM"),
    ("11 1 12.5 3-", "accepted. Press / then 1 to", "/1", "Driver released 9:00 AM"),
    ("11 1 12.5 3***", "called. Press / twice then 1 to", "//1", "Driver released 9:00 AM"),
    ("11 1 12.5 /1", "Press + for the next", "+", "Park"),
    ("11 1 12.5 3//1", "Press + twice for the next", "++", "Park"),
    ("+1 3", "press + twice for the next", "++", "Park"),
    ("+", ". + goes to the next", "+", "No. 0007"),
    ("+1", ". + twice goes to the next", "++", "No. 0007"),
    ("+1", "Enter brings out this ticket.", " ", "No. 0001"),
    ("*", ". * goes back", "*", "Line 6"),
    ("*1", ". * twice goes back", "**", "Line 6"),
    ("*1 ", ". * goes back", "*", "Line 6"),
    ("*1 2", ". * twice goes back", "**", "Line 6"),
    ("*0 2", ". * twice goes back", "**", "Line 6"),
    ("*1 +", "Refused. Finish this correction with Enter, or drop it with *.", "*", "Line 6"),
    ("*1 2++", "drop it with * twice.", "**", "Line 6"),
    ("/4", ". − goes back", "-", "Line 6"),
    ("/6", ". − goes back", "-", "Line 6"),
  )
  tab = open_tab("/")
  key_in(tab, keys)
  expect message(tab).contains(hint)
  key_in(tab, presses)
  expect tab.is_visible(outcome)
}

test "a sheet offers Esc as the way back once − would erase" {
  tab = open_tab("/")
  key_in(tab, each("/31", "/41", "/63", "/631 .6"))
  expect message(tab).contains(" Esc ") and not message(tab).contains("−")
  key_in(tab, "x")
  expect tab.is_visible("Line 6")
}

test "the example's keys are offered only while she is following them" {
  (keys, is_offered) = each(("", true), ("11 1 12", true), ("11 4", false))
  tab = open_tab("/")
  key_in(tab, keys)
  expect message(tab).contains("Try 11 Enter") == is_offered
}

test "her next tub doesn't join a refused line, even after parking or a reload" {
  tab = open_tab("/")
  for at, keys in ["21 4 0 11 ", " ", "++7 +8  ", " "] {
    if at == 3 { tab.reload() }
    key_in(tab, keys)
    expect lines(tab).size == 5 and range(tab) == "5.5% to 25.2%" and stamp(tab) == ""
    expect boxes(tab) == ["21", "4", "011"]
    expect message(tab).starts_with("Refused.") and message(tab).contains("Erase first")
  }

  key_in(tab, "---2.4 ")
  expect lines(tab).last() == "6 21 Film, bags 2.40 1.40 1.00" and range(tab) == "7.1% to 25.2%"
}

test "her first tub doesn't join a refused sample's weight" {
  tab = open_tab("/")
  key_in(tab, "+ 1 1 0 21 ")
  expect tab.is_visible("New ticket") and boxes(tab) == ["1", "1", "021"]
  key_in(tab, "---60 ")
  expect tab.is_visible("No. 0009") and tab.texts(css("main .particulars dd"))[2] == "60.00"
}

test "a refused line that she hasn't added to goes in at a bare Enter, once there's room for it" {
  tab = open_tab("/")
  key_in(tab, "11 1 16.2 ")
  expect message(tab)
    == "Refused. The tubs would be 1.15 kg over the sample, and the allowance is 0.60 kg."
  key_in(tab, "**0   62 ")
  expect boxes(tab) == ["11", "1", "16.2"]
  key_in(tab, " ")
  expect balance(tab) == "57.90 kg, 3.25 kg, 0.85 kg, 62.00 kg"
  expect range(tab) == "5.3% to 6.7%" and stamp(tab) == "Accept"
}

test "keys meant for a new truck don't rewrite a line whose correction was left open" {
  tab = on_ticket_9()
  key_in(tab, "21 4 3.9 *1 + 4 20 ")
  expect lines(tab) == ["1 21 Film, bags 3.90 1.40 2.50"] and stamp(tab) == ""
  expect message(tab).starts_with("Refused.") and boxes(tab) == ["21", "4", "20"]
  key_in(tab, "--4.9 ")
  expect lines(tab).last() == "1 21 Film, bags 4.90 1.40 3.50" and range(tab) == "5.9% to 100.0%"
}

test "a correction that she doesn't add to is still finished by Enter after a refused +" {
  tab = on_ticket_9()
  key_in(tab, "21 4 3.9 *1   4.9++ ")
  expect lines(tab).last() == "1 21 Film, bags 4.90 1.40 3.50"
}

test "keys that follow a refused + or release change neither the heading nor a line" {
  tab = on_ticket_9()
  key_in(tab, "21 4 3.9 " + each("*0 + 14 20 ", "*1 /111 1 12.5 "))
  expect particulars(tab)[..3] == ["Route 1", "Truck 1", "Sample kg 60.00"]
  expect lines(tab) == ["1 21 Film, bags 3.90 1.40 2.50"] and message(tab).starts_with("Refused.")
}
