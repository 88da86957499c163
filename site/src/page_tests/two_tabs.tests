// Two tabs that share the tickets and the settings.
import test_tabs { css, open_tab }
import ./helpers { SilentSpeaker, balance, boxes, key_in, lines, message, stamp }
import ../sound { Speaker }

with test_tabs, Speaker = SilentSpeaker {}

test "two tabs can't both sort the last of the pile" {
  (first, second) = (open_tab("/"), open_tab("/"))
  key_in(first, "11 1 12.5")
  key_in(second, "21 5 11.4")
  key_in(first, " ")
  key_in(second, " ")
  for tab in [first, second] {
    expect balance(tab) == "54.20 kg, 3.25 kg, 2.55 kg, 60.00 kg" and lines(tab).size == 6
  }

  expect boxes(second) == ["21", "5", "11.4"]
}

test "two tabs that correct one ticket at once keep each other's corrections" {
  (first, second) = (open_tab("/"), open_tab("/"))
  key_in(first, "*3   2.4")
  key_in(second, "*3   2.5 *0  208")
  key_in(first, " *0 15   ")
  key_in(second, "  ")
  for tab in [first, second] {
    expect tab.texts(css(".lines td:nth-child(4) del")) == ["2.35", "2.50"]
    expect lines(tab)[4] == "3 31 Film, bags 2.40 0.45 1.95"
    expect tab.texts(css("main .particulars dd"))[..2] == ["14 15", "207 208"]
  }
}

test "a box that she leaves alone doesn't undo another tab's change to it" {
  (first, second) = (open_tab("/"), open_tab("/"))
  key_in(first, "*3 ")
  key_in(second, "*3   9.5 ")
  key_in(first, " 5  /5")
  key_in(second, "/5 24 ")
  key_in(first, "8  ")
  expect lines(first)[4] == "3 31 Food waste 9.50 0.45 9.05"
  expect message(first) == "The limits are 8.0% and 24.0%."
}

test "a driver isn't released on a stamp that another tab has just withdrawn" {
  (first, second) = (open_tab("/"), open_tab("/"))
  key_in(first, "11 1 12.5 /")
  key_in(second, "* 0 ")
  key_in(first, "1")
  expect message(first).starts_with("Refused. There's no stamp yet.") and stamp(first) == ""
}

test "a new allowance goes by what another tab has done since she opened its box" {
  (first, second) = (open_tab("/"), open_tab("/"))
  key_in(first, "/00")
  key_in(second, "11 1 15.65 +7 11 1 36.7")
  key_in(first, " ")
  key_in(second, " ")
  expect message(first)
    == "The allowance is 0.0%, and 1 ticket changed. "
      + "Ticket 8 keeps 1.0%, since it's already 0.60 kg over."
  expect lines(first).size == 6 and stamp(first) == "Accept"
  expect message(second)
    == "Refused. The tubs would be 0.10 kg over the sample, and the allowance is 0.00 kg."
}

test "two tabs that are each opening a ticket get different numbers" {
  (first, second) = (open_tab("/"), open_tab("/"))
  key_in(first, "+ 1 100 50")
  key_in(second, "+ 2 200 50 ")
  key_in(first, " ")
  expect second.is_visible("No. 0009") and first.is_visible("No. 0010")
}
