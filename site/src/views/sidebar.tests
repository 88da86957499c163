import test_tabs { css, open_tab, role }
import ../page_tests/helpers { SilentSpeaker, amendments, boxes, key_in, lines, message, stamp }
import ../sound { Speaker }

with test_tabs, Speaker = SilentSpeaker {}

test "the driver is released only on a stamp, and the ticket then leaves the yard" {
  tab = open_tab("/")
  key_in(tab, "11 1 12//1")
  expect message(tab).starts_with("Refused. There's no stamp yet.")
  key_in(tab, ".5 /1")
  expect tab.texts(css("main .stamp span")) == ["Driver released 9:00 AM"]
  key_in(tab, "/1")
  expect message(tab) == "Refused. The driver has already been released."
  key_in(tab, "++")
  expect tab.texts(css(".stubs button")) == ["No. 7 Truck 118 · 11.3–65.6%", "New truck"]
}

test "reopening a released ticket says that its driver has gone, and puts it back in the yard" {
  tab = open_tab("/")
  key_in(tab, "11 1 12.5 /1*   10 ")
  expect message(tab).ends_with("The driver was already released on it.") and stamp(tab) == ""
  expect amendments(tab) == ["[Accept] withdrawn (driver released 9:00 AM)"]
  key_in(tab, "++")
  expect tab.count(css(".stubs button")) == 3
}

test "the pad on the screen types as the real one does, and Enter doesn't press it again" {
  tab = open_tab("/")
  for key in ["2 Plastic bottles", "1 Paper, card", "Enter Next box", "5 Food waste"] {
    tab.click(key)
  }

  key_in(tab, " 2 ")
  expect lines(tab).last() == "6 21 Food waste 2.00 1.40 0.60"
}

test "each of the pad's other keys does what the real one does" {
  (label, key) = each(
    ("Esc Clear", "escape"),
    ("/ Menu twice", "/"),
    ("* Correct twice", "*"),
    ("− Erase", "-"),
    ("+ Park, next truck twice", "+"),
    (".", "."),
  )
  (clicked, typed) = (open_tab("/"), open_tab("/"))
  for tab in [clicked, typed] { key_in(tab, "21 4 35") }
  clicked.click(label)
  typed.press(key)
  expect clicked.texts(css(".entry")) == typed.texts(css(".entry"))
}

test "the menu relabels the pad, and closes without losing any of her typing" {
  tab = open_tab("/")
  key_in(tab, "21//")
  expect tab.texts(css(".pad-key.offered"))[..2] == ["0 Allowance", "1 Release driver"]
  (key, tub) = each(("/", "21"), ("escape", "21"), ("-", "21"), ("enter", "21"), (".", "21."))
  tab.press(key)
  expect boxes(tab) == [tub, "", ""] and tab.count(css(".pad-key.offered")) == 0
}

test "Tab and a click move among the boxes, and Escape clears them" {
  tab = open_tab("/")
  for key in ["2", "tab", "5", "shift+tab", "1"] { tab.press(key) }
  tab.click(css("#box-2"))
  key_in(tab, "3")
  expect boxes(tab) == ["21", "5", "3"]
  key_in(tab, "x")
  expect boxes(tab) == ["", "", ""]
}

test "the pad and the menu show the presses that would work just then" {
  (keys, release, signs) = each(
    ("", "/1", "/ Menu; * Correct; + Park, next truck"),
    ("31", "//1", "/ Menu twice; * Correct twice; + Park, next truck twice"),
    ("31/", "/1", "/ Menu; * Correct twice; + Park, next truck twice"),
    ("31//", "1", "/ Menu; * Correct; + Park, next truck"),
  )
  tab = open_tab("/")
  key_in(tab, "11 1 12.5 {keys}")
  expect tab.texts(css(".pad-key")).filter(label => "/*+".has(label[0])).join("; ") == signs
  expect tab.texts(css(".commands button:first-child kbd")).join("") == release
  key_in(tab, release)
  expect tab.is_visible("Driver released 9:00 AM")
}
