// Parking a ticket, and turning to another truck's.
import test_tabs { css, open_tab }
import ./helpers { SilentSpeaker, balance, boxes, key_in, message, range }
import ../sound { Speaker }

with test_tabs, Speaker = SilentSpeaker {}

test "a ticket is parked for a new truck, and comes back with its half-typed line" {
  tab = open_tab("/")
  key_in(tab, "22 6 2.++ 31 440 50 ")
  expect range(tab) == "0.0% to 100.0%" and tab.is_visible("No tubs have been weighed yet.")
  key_in(tab, "21 5 12 31")
  expect tab.texts(css(".stubs button")) == [
    "No. 7 Truck 118 · 11.3–65.6%",
    "No. 8 Truck 207 · 5.5–25.2%",
    "No. 9 Truck 440 · Reject",
    "New truck",
  ]
  key_in(tab, "++8 5")
  expect boxes(tab) == ["22", "6", "2.5"]
  expect balance(tab) == "44.90 kg, 3.25 kg, 11.85 kg, 60.00 kg"
  tab.click(css(".stubs button", showing: "No. 9"))
  key_in(tab, " 4")
  expect boxes(tab) == ["31", "4", ""]
}

test "a second + goes round the trucks that are waiting" {
  tab = open_tab("/")
  key_in(tab, "++")
  expect tab.is_visible("No. 0007")
  key_in(tab, "++")
  expect tab.is_visible("No. 0008")
}

test "a ticket that isn't in the book is refused" {
  tab = open_tab("/")
  key_in(tab, "+80 ")
  expect message(tab) == "Refused. There's no ticket 80." and boxes(tab) == ["80"]
}

test "trying to park doesn't throw a correction away" {
  tab = open_tab("/")
  key_in(tab, "*3   3.25++")
  expect boxes(tab) == ["31", "4", "3.25"] and message(tab).starts_with("Refused. Finish")
  tab.click("New truck")
  key_in(tab, " ")
  expect message(tab) == "Line 3 is corrected."
}
