// The page opens on example ticket 8, which has 11.85 kg of its 60 kg left to sort.
import test_tabs { css, open_tab }
import ./helpers { balance, boxes, key_in, lines, message }

with test_tabs

test "a tub is keyed in, and its empty weight comes off" {
  tab = open_tab("/")
  expect balance(tab) == "44.90 kg, 3.25 kg, 11.85 kg, 60.00 kg"
  key_in(tab, "22 6 2.5")
  expect tab.texts(css(".echo")) == ["1.35 kg empty", "Textiles", "1.15 kg net"]
  key_in(tab, " ")
  expect lines(tab).last() == "6 22 Textiles 2.50 1.35 1.15"
  expect balance(tab) == "44.90 kg, 4.40 kg, 10.70 kg, 60.00 kg"
  expect boxes(tab) == ["", "", ""] and message(tab) == "Line 6: Textiles, 1.15 kg net."
}

test "an impossible weight is refused, and can be mended where it stands" {
  tab = open_tab("/")
  key_in(tab, "22 3 25 ")
  expect message(tab)
    == "Refused. That's 23.65 kg net, but only 11.85 kg of the sample is left for it."
  expect boxes(tab) == ["22", "3", "25"] and lines(tab).size == 5
  expect balance(tab) == "44.90 kg, 3.25 kg, 11.85 kg, 60.00 kg"
  key_in(tab, "-.5 ")
  expect balance(tab) == "46.05 kg, 3.25 kg, 10.70 kg, 60.00 kg"
}

test "a held Enter moves on by one box, and the browser keeps its own shortcuts" {
  tab = open_tab("/")
  key_in(tab, "22 3 2")
  tab.press("ctrl+0")
  tab.press("left")
  tab.key_down("enter")
  tab.key_repeat("enter")
  tab.key_up("enter")
  expect boxes(tab) == ["22", "3", "2"] and lines(tab).size == 5
}
