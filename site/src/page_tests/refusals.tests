// What she is told of a wrong entry, and where that leaves the cursor.
import test_tabs { css, open_tab }
import ./helpers { SilentSpeaker, boxes, cursor, key_in, message }
import ../sound { Speaker }

with test_tabs, Speaker = SilentSpeaker {}

test "a wrong heading or setting stays as it was typed, with the cursor on what's wrong" {
  (keys, typed, box, reason) = each(
    ("+ 0 1 60 ", "0 1 60", "Route", "A route is a whole number from 1 to 999999."),
    ("+ 1 1000000 60 ", "1 1000000 60", "Truck", "A truck is a whole number from 1 to 999999."),
    ("+ 1 1 0 ", "1 1 0", "Sample kg", "A sample has to weigh something."),
    (
      "/520  ",
      "20 20.0",
      "Downgrade up to %",
      "The downgrade limit has to be above the accept limit.",
    ),
    (
      "/50  ",
      "0 20.0",
      "Accept up to %",
      "A limit is from 0.1% to 99.9%, with at most one decimal.",
    ),
    ("/6100 2 ", "100 2", "Tub", "A tub's code is a whole number from 1 to 99."),
  )
  tab = open_tab("/")
  key_in(tab, keys)
  expect message(tab) == "Refused. {reason}"
  expect boxes(tab).join(" ") == typed and cursor(tab) == box
}

test "a tub or a material that isn't listed is pointed out before anything is refused" {
  tab = open_tab("/")
  key_in(tab, "99 44 ")
  expect tab.texts(css(".wrong .echo")) == ["Not listed", "Not listed"]
  expect not message(tab).contains("Refused") and Speaker.play.calls.is_empty()
}

test "with no ticket out, there's nothing to correct, print or compare" {
  tab = open_tab("/")
  key_in(tab, "+ " + each("*", "/2", "/3"))
  expect message(tab) == "Refused. Open a ticket first."
  expect tab.is_visible("New ticket") and boxes(tab) == ["", "", ""]
}
