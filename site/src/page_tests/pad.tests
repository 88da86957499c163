// The pad on the screen, the menu, and the other ways to move among the boxes.
import test_tabs { css, open_tab }
import ./helpers { SilentSpeaker, boxes, key_in, lines }
import ../sound { Speaker }

with test_tabs, Speaker = SilentSpeaker {}

test "the pad on the screen types as the real one does, and Enter doesn't press it again" {
  tab = open_tab("/")
  for key in ["2 Plastic bottles", "1 Paper, card", "Enter Next box", "5 Food waste"] {
    tab.click(key)
  }

  key_in(tab, " 2 ")
  expect lines(tab).last() == "6 21 Food waste 2.00 1.40 0.60"
}

test "each of the pad's other keys does what the real one does" {
  (label, key) = each(
    ("Esc Clear", "escape"),
    ("/ Menu twice", "/"),
    ("* Correct twice", "*"),
    ("− Erase", "-"),
    ("+ Park, next truck twice", "+"),
    (".", "."),
  )
  (clicked, typed) = (open_tab("/"), open_tab("/"))
  for tab in [clicked, typed] { key_in(tab, "21 4 35") }
  clicked.click(label)
  typed.press(key)
  expect clicked.texts(css(".entry")) == typed.texts(css(".entry"))
}

test "the menu relabels the pad, and closes without losing any of her typing" {
  tab = open_tab("/")
  key_in(tab, "21//")
  expect tab.texts(css(".pad-key.offered"))[..2] == ["0 Allowance", "1 Release driver"]
  (key, tub) = each(("/", "21"), ("escape", "21"), ("-", "21"), ("enter", "21"), (".", "21."))
  tab.press(key)
  expect boxes(tab) == [tub, "", ""] and tab.count(css(".pad-key.offered")) == 0
}

test "Tab and a click move among the boxes, and Escape clears them" {
  tab = open_tab("/")
  for key in ["2", "tab", "5", "shift+tab", "1"] { tab.press(key) }
  tab.click(css("#box-2"))
  key_in(tab, "3")
  expect boxes(tab) == ["21", "5", "3"]
  key_in(tab, "x")
  expect boxes(tab) == ["", "", ""]
}
