// Keys that are held down.
import test_tabs { open_tab }
import ./helpers { SilentSpeaker, boxes, hold, key_in, lines }
import ../sound { Speaker }

with test_tabs, Speaker = SilentSpeaker {}

test "a held Enter moves on by one box, and the browser keeps its own shortcuts" {
  tab = open_tab("/")
  key_in(tab, "22 3 2")
  tab.press("ctrl+0")
  tab.press("left")
  hold(tab, "enter", 1)
  expect boxes(tab) == ["22", "3", "2"] and lines(tab).size == 5
}

test "a held digit repeats, and so does a held erase" {
  (key, tub) = each(("1", "32111"), ("-", "3"))
  tab = open_tab("/")
  key_in(tab, "321")
  hold(tab, key, 1)
  expect boxes(tab) == [tub, "", ""]
}

test "lingering on the 1 of /1 doesn't add it to a half-typed weight" {
  tab = open_tab("/")
  key_in(tab, "11 1 12.5 22 6 2//")
  hold(tab, "1", 1)
  expect boxes(tab) == ["22", "6", "2"]
}

test "however long she holds the key that brings her back, her line is as she left it" {
  (away, key) = each(
    ("//", "1"),
    ("//", "7"),
    ("//", "9"),
    ("//", "-"),
    ("++", "-"),
    ("++8", "enter"),
    ("**", "*"),
    ("**", "-"),
    ("**3   ", "-"),
    ("**0   ", "-"),
    ("//2", "-"),
    ("//3", "-"),
    ("//4", "-"),
    ("//5 ", "-"),
    ("//6", "-"),
    ("//6", "escape"),
    ("//8", "-"),
    ("//0", "-"),
    ("//0", "enter"),
  )
  tab = open_tab("/")
  key_in(tab, "22 6 2.5{away}")
  hold(tab, key, 8)
  expect boxes(tab) == ["22", "6", "2.5"]
}

test "a sign that's held down counts as one press" {
  sign = each("/", "*", "+")
  tab = open_tab("/")
  key_in(tab, "21")
  hold(tab, sign, 1)
  expect boxes(tab) == ["21{sign}", "", ""]
}
