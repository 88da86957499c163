// A /, * or + in the middle of her typing. The page opens on example No. 8.
import test_tabs { css, open_tab }
import ./helpers {
  SilentSpeaker, bands, boxes, cursor, key_in, lines, message, on_ticket_9, range, stamp,
}
import ../sound { Speaker }

with test_tabs, Speaker = SilentSpeaker {}

test "a weight with a stray / in it is refused, and can be mended" {
  tab = on_ticket_9()
  key_in(tab, "21 4 2/7.5 ")
  expect boxes(tab) == ["21", "4", "2/7.5"] and tab.is_visible("No tubs have been weighed yet.")
  expect message(tab).starts_with("Refused.")
  key_in(tab, "----7.5 ")
  expect lines(tab) == ["1 21 Film, bags 27.50 1.40 26.10"]
  expect range(tab) == "43.5% to 100.0%" and stamp(tab) == "Reject"
  expect Speaker.play.calls.map(call => call.args.tone.name)
    == ["done", "refused", "refused", "stamped"]
}

test "a stray / doesn't set the limits, and a stray + doesn't turn to another truck" {
  tab = on_ticket_9()
  key_in(tab, "21 4 1/5.5 21 ")
  expect boxes(tab) == ["21", "4", "1/5.521"]
  expect bands(tab) == ["Accept 0 to 10.0%", "Downgrade to 20.0%", "Reject to 100%"]
  key_in(tab, "x21 4 2.+7 21 4 3 ")
  expect boxes(tab) == ["21", "4", "2.+72143"]
  expect tab.is_visible("No. 0009") and tab.is_visible("No tubs have been weighed yet.")
  tab.click(css(".stubs button", showing: "No. 7"))
  expect tab.is_visible("No. 0007") and lines(tab).size == 3
}

test "a stray * doesn't overwrite an earlier line, and nor does a correction with a sign in it" {
  tab = on_ticket_9()
  key_in(tab, "21 4 3.9 21 4 2.*1 11 1 13.2 ")
  expect message(tab).starts_with("Refused.")
  key_in(tab, "x*1 21 4 2/7.5 ")
  expect message(tab).starts_with("Refused.")
  key_in(tab, "**")
  expect boxes(tab) == ["", "", ""] and lines(tab) == ["1 21 Film, bags 3.90 1.40 2.50"]
}

test "+ twice parks a half-typed line, which comes back as she left it" {
  tab = on_ticket_9()
  key_in(tab, "21 4 2++7 ")
  expect tab.is_visible("No. 0007")
  key_in(tab, "+9 ")
  expect tab.is_visible("No. 0009") and boxes(tab) == ["21", "4", "2"]
  key_in(tab, ".5 ")
  expect lines(tab) == ["1 21 Film, bags 2.50 1.40 1.10"]
}

test "/ twice releases the driver with a line half typed, and so does one click on the menu" {
  tab = open_tab("/")
  key_in(tab, "11 1 12.5 31 4")
  expect stamp(tab) == "Accept"
  if each(true, false) {
    key_in(tab, "//1")
  } else {
    tab.click(css(".commands button", showing: "Release driver"))
  }

  expect tab.is_visible("Driver released 9:00 AM") and boxes(tab) == ["31", "4", ""]
}

test "of two signs in a box, she is told to erase the / first" {
  tab = open_tab("/")
  key_in(tab, "2+/1 4 3 ")
  expect boxes(tab) == ["2+/1", "4", "3"] and cursor(tab) == "Tub"
  expect message(tab)
    == "Refused. A sign can't be part of an entry. Erase the /, or press Esc to drop the entry."
}
