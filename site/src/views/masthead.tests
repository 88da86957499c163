// The allowance, which each ticket shows in its heading. The page opens on example No. 8.
import test_tabs { css, open_tab }
import ../helpers {
  SilentSpeaker, amendments, balance, boxes, hold, key_in, message, particulars, stamp,
}
import ../sound { Speaker }

with test_tabs, Speaker = SilentSpeaker {}

test "a new ticket gets the plant's percentage, and its kilograms follow the sample" {
  tab = open_tab("/")
  key_in(tab, "/02.5 + 1 1 60 ")
  tab.reload()
  expect particulars(tab).has("Allowance 2.5% 1.50 kg")
  key_in(tab, "*0 0 *0   59.99 ")
  expect particulars(tab).has("Allowance 2.5% 1.49 kg")
}

test "an allowance is from 0 to 5.0" {
  (typed, shown) = each(("0", "0.0"), (".1", "0.1"), ("1.50", "1.5"), ("5.0", "5.0"), ("", "1.0"))
  tab = open_tab("/")
  key_in(tab, "/0{typed} /0")
  expect boxes(tab) == [shown]
}

test "any other allowance is refused, with the typing in place" {
  typed = each("5.1", "1.25", "10", "101", ".", "1..2")
  tab = open_tab("/")
  key_in(tab, "/0{typed} ")
  expect message(tab) == "Refused. The allowance is from 0% to 5.0%, with at most one decimal."
  expect boxes(tab) == [typed] and tab.texts(css(".allowance dd")) == ["up to 1.0% of the sample"]
}

test "a half-typed line outlasts setting the allowance, and a held 0 doesn't type over that" {
  tab = open_tab("/")
  key_in(tab, "21 4 2/0")
  expect boxes(tab) == ["21", "4", "2/0"]
  key_in(tab, "-/")
  hold(tab, "0", 3)
  expect boxes(tab) == ["1.0"]
  key_in(tab, "2 ")
  expect boxes(tab) == ["21", "4", "2"]
}

test "an allowance that she leaves alone doesn't undo another tab's change to it" {
  (first, second) = (open_tab("/"), open_tab("/"))
  key_in(first, "/0")
  key_in(second, "/03 ")
  key_in(first, " ")
  expect message(first) == "The allowance is 3.0%, and 0 tickets changed."
}

test "a ticket and settings that were saved before there was an allowance get 1.0%" {
  limits = `"limits":{"accept":80,"downgrade":160}`
  ticket = `{"number":9,"opened":"2026-03-01T08:00:00Z",`
    + limits
    + `,"heading":{"route":1,"truck":1,"sample":5000},`
    + `"lines":[{"current":{"tub":21,"material":"film","gross":1040,"tare":140},"struck":[]}],`
    + `"release":{"grade":"reject","at":"2026-03-01T08:10:00Z"}}`
  tab = open_tab("/")
  tab.store_file("tickets/9", ticket.bytes)
  tab.store(:unsent, "setup", "\{{limits}}")
  tab.reload()
  key_in(tab, "/0")
  expect boxes(tab) == ["1.0"] and tab.texts(css(".limits dd")).first() == "up to 8.0%"
  key_in(tab, "3 +9 ")
  expect particulars(tab).has("Allowance 1.0% 0.50 kg")
  expect balance(tab) == "0.00 kg, 9.00 kg, 41.00 kg, 50.00 kg" and stamp(tab) == "Reject"
}

test "a waiting ticket that was saved under an older allowance keeps it until /0 is next used" {
  ticket = `{"number":9,"opened":"2026-03-01T08:00:00Z","limits":{"accept":100,"downgrade":200},`
    + `"allowance":15,"heading":{"route":1,"truck":1,"sample":5000}}`
  tab = open_tab("/")
  tab.store_file("tickets/9", ticket.bytes)
  tab.reload()
  key_in(tab, "+9 ")
  expect particulars(tab).has("Allowance 1.5% 0.75 kg") and amendments(tab).is_empty()
  key_in(tab, "/0 ")
  expect message(tab) == "The allowance is 1.0%, and 1 ticket changed."
  expect amendments(tab) == ["[Allowance 1.5%]"]
}
