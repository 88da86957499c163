// The allowance: its range, and which tickets get a new one. The page opens on example No. 8.
import test_tabs { BrowserTab, css, open_tab }
import ./helpers {
  SilentSpeaker, amendments, balance, boxes, hold, key_in, lines, message, on_ticket_9, particulars,
  range, stamp,
}
import ../sound { Speaker }

with test_tabs, Speaker = SilentSpeaker {}

test "a new ticket gets the plant's percentage, and its kilograms follow the sample" {
  tab = open_tab("/")
  key_in(tab, "/02.5 + 1 1 60 ")
  tab.reload()
  expect particulars(tab).has("Allowance 2.5% 1.50 kg")
  key_in(tab, "*0 0 *0   59.99 ")
  expect particulars(tab).has("Allowance 2.5% 1.49 kg")
}

test "an allowance is from 0 to 5.0" {
  (typed, shown) = each(("0", "0.0"), (".1", "0.1"), ("1.50", "1.5"), ("5.0", "5.0"), ("", "1.0"))
  tab = open_tab("/")
  key_in(tab, "/0{typed} /0")
  expect boxes(tab) == [shown]
}

test "any other allowance is refused, with the typing in place" {
  typed = each("5.1", "1.25", "10", "101", ".", "1..2")
  tab = open_tab("/")
  key_in(tab, "/0{typed} ")
  expect message(tab) == "Refused. The allowance is from 0% to 5.0%, with at most one decimal."
  expect boxes(tab) == [typed] and tab.texts(css(".allowance dd")) == ["up to 1.0% of the sample"]
}

test "a half-typed line outlasts setting the allowance, and a held 0 doesn't type over that" {
  tab = open_tab("/")
  key_in(tab, "21 4 2/0")
  expect boxes(tab) == ["21", "4", "2/0"]
  key_in(tab, "-/")
  hold(tab, "0", 3)
  expect boxes(tab) == ["1.0"]
  key_in(tab, "2 ")
  expect boxes(tab) == ["21", "4", "2"]
}

test "an allowance that she leaves alone doesn't undo another tab's change to it" {
  (first, second) = (open_tab("/"), open_tab("/"))
  key_in(first, "/0")
  key_in(second, "/03 ")
  key_in(first, " ")
  expect message(first) == "The allowance is 3.0%, and 0 tickets changed."
}

fn allowance_on(tab: BrowserTab) -> Text { particulars(tab)[3] }

test "a new allowance goes to the waiting trucks, and a released load keeps its own" {
  tab = open_tab("/")
  key_in(tab, "/02 ")
  expect message(tab) == "The allowance is 2.0%, and 2 tickets changed."
  if each(false, true) { tab.reload() }
  for sheet in ["", "/2"] {
    key_in(tab, sheet)
    expect allowance_on(tab) == "Allowance 2.0% 1.20 kg" and amendments(tab) == ["[Allowance 1.0%]"]
    expect range(tab) == "5.5% to 25.2%"
  }

  expect tab.is_visible("Load sample slip")
  key_in(tab, "+7 ")
  expect allowance_on(tab) == "Allowance 2.0% 1.23 kg"
  key_in(tab, "+1 ")
  expect allowance_on(tab) == "Allowance 1.0% 0.60 kg" and amendments(tab).is_empty()
}

test "a refused line can be tried again under a new allowance" {
  tab = open_tab("/")
  key_in(tab, "11 1 15.66 ")
  expect message(tab).starts_with("Refused.")
  key_in(tab, "//01.5 ")
  expect allowance_on(tab) == "Allowance 1.5% 0.90 kg" and boxes(tab) == ["11", "1", "15.66"]
  key_in(tab, " ")
  expect lines(tab).last() == "6 11 Paper, card 15.66 3.20 12.46 11.85"
  expect particulars(tab).has("Over 0.61 kg")
  expect range(tab) == "5.5% to 5.5%" and stamp(tab) == "Accept"
}

test "a sample can be closed out once the allowance is raised far enough" {
  tab = on_ticket_9()
  key_in(tab, "21 4 7.2 11 1 56.5 /9")
  refusal = "Refused. 0.90 kg is unsorted, and the allowance for closing out is"
  expect message(tab) == "{refusal} 0.60 kg." and range(tab) == "9.7% to 11.2%"
  key_in(tab, "/01.4 ")
  expect message(tab) == "The allowance is 1.4%, and 3 tickets changed."
  key_in(tab, "/9")
  expect message(tab) == "{refusal} 0.84 kg."
  key_in(tab, "/01.5 ")
  expect stamp(tab) == ""
    and message(tab)
      == "The allowance is 1.5%, and 3 tickets changed. "
        + "If your table is bare, press / then 9 to close out the sample."
  key_in(tab, "/9")
  expect lines(tab).last() == "Lost in sorting 0.90"
  expect range(tab) == "9.7% to 9.7%" and stamp(tab) == "Accept"
  expect amendments(tab) == ["[Allowance 1.0%]", "[Allowance 1.4%]"]
}

test "a waiting truck's lines go by a lower allowance too" {
  tab = open_tab("/")
  key_in(tab, "/00 11 1 15.06 ")
  expect allowance_on(tab) == "Allowance 0.0% 0.00 kg"
  expect message(tab)
    == "Refused. The tubs would be 0.01 kg over the sample, and the allowance is 0.00 kg."
  key_in(tab, "-5 ")
  expect lines(tab).last() == "6 11 Paper, card 15.05 3.20 11.85"
  expect not tab.is_visible("Over") and stamp(tab) == "Accept"
}

test "a load whose driver has gone keeps its allowance while a correction has it reopened" {
  tab = on_ticket_9()
  key_in(tab, "11 1 57.2 /1*1   50 /03 ")
  expect message(tab) == "The allowance is 3.0%, and 2 tickets changed."
  expect allowance_on(tab) == "Allowance 1.0% 0.60 kg"
  expect amendments(tab) == ["[Accept] withdrawn (driver released 9:00 AM)"]
}

test "a new allowance leaves a closed ticket closed" {
  tab = on_ticket_9()
  key_in(tab, "21 4 7.2 11 1 56.8 /9/02 ")
  expect message(tab) == "The allowance is 2.0%, and 3 tickets changed."
  expect allowance_on(tab) == "Allowance 2.0% 1.20 kg" and amendments(tab) == ["[Allowance 1.0%]"]
  expect balance(tab) == "53.60 kg, 5.80 kg, 0.60 kg, 0.00 kg, 60.00 kg" and stamp(tab) == "Accept"
}

test "an allowance that's kept or refused changes no ticket" {
  tab = open_tab("/")
  saved = [7, 8].map(number => tab.stored_file("tickets/{number}")?.text())
  key_in(tab, "/0 ")
  expect message(tab) == "The allowance is 1.0%, and 0 tickets changed."
  key_in(tab, "/05.1 ")
  expect message(tab).starts_with("Refused.")
  key_in(tab, "x")
  expect allowance_on(tab) == "Allowance 1.0% 0.60 kg" and amendments(tab).is_empty()
  expect saved.all(text => text is not none)
  expect saved == [7, 8].map(number => tab.stored_file("tickets/{number}")?.text())
}

// Each way to use 0.30 kg of No. 9's allowance, which is 0.5%, and what a message calls it.
const ways_to_use: List<(Text, Text)> = [
  ("21 4 7.2 11 1 57.7 ", "0.30 kg over"),
  ("21 4 7.2 11 1 57.1 /9", "closed out with 0.30 kg lost"),
]

test "a ticket that has used more than a lower allowance keeps its own, and she is told" {
  (keys, used) = ways_to_use[each(0..ways_to_use.size)]
  tab = on_ticket_9()
  key_in(tab, keys)
  before = (lines(tab), balance(tab), stamp(tab))
  key_in(tab, "/0.4 ")
  expect message(tab)
    == "The allowance is 0.4%, and 2 tickets changed. "
      + "Ticket 9 keeps 1.0%, since it's already {used}."
  tab.reload()
  expect allowance_on(tab) == "Allowance 1.0% 0.60 kg" and amendments(tab).is_empty()
  key_in(tab, "/0.5 ")
  expect message(tab) == "The allowance is 0.5%, and 3 tickets changed."
  expect allowance_on(tab) == "Allowance 0.5% 0.30 kg"
  expect (lines(tab), balance(tab), stamp(tab)) == before
}

test "a ticket that kept its allowance gets the plant's when that's next set, if it fits by then" {
  tab = open_tab("/")
  key_in(tab, "11 1 15.65 /00 *6   15 ")
  expect allowance_on(tab) == "Allowance 1.0% 0.60 kg"
  key_in(tab, "/0 ")
  expect message(tab) == "The allowance is 0.0%, and 1 ticket changed."
  expect allowance_on(tab) == "Allowance 0.0% 0.00 kg"
}

test "a void ticket gets the plant's allowance only as it's brought back" {
  tab = on_ticket_9()
  key_in(tab, "*0 0 /02.5 ")
  expect message(tab).starts_with("The allowance is 2.5%, and 2 tickets changed.")
  key_in(tab, each("", "*0 0 ", "*0   0 **"))
  expect allowance_on(tab) == "Allowance 1.0% 0.60 kg" and amendments(tab).is_empty()
  key_in(tab, "*0    ")
  expect message(tab) == "The heading is corrected."
  expect allowance_on(tab) == "Allowance 2.5% 1.50 kg"
  expect amendments(tab) == ["[Void] lifted", "[Allowance 1.0%]"]
}

test "a void ticket whose driver was released comes back with its own allowance" {
  tab = on_ticket_9()
  key_in(tab, "11 1 57.2 /1*0 0 /02.5 *0    ")
  expect message(tab).starts_with("The heading is corrected. The load is accepted.")
  expect allowance_on(tab) == "Allowance 1.0% 0.60 kg"
  expect amendments(tab) == ["[Accept] withdrawn (driver released 9:00 AM)", "[Void] lifted"]
}

test "the sample that brings a void ticket back is judged by the plant's allowance" {
  (allowance, too_light, refusal, lightest, shown) = each(
    ("2.5", "46.97", "1.18 kg over the sample, and the allowance is 1.17", "46.98", "2.5% 1.17"),
    ("0", "48.14", "0.01 kg over the sample, and the allowance is 0.00", "48.15", "0.0% 0.00"),
  )
  tab = open_tab("/")
  key_in(tab, "*0 0 /0{allowance} *0   {too_light} ")
  expect message(tab) == "Refused. The tubs would be {refusal} kg."
  expect allowance_on(tab) == "Allowance 1.0% 0.60 kg" and stamp(tab) == "Void"
  key_in(tab, "-----{lightest} ")
  expect allowance_on(tab) == "Allowance {shown} kg" and stamp(tab) == "Accept"
}

test "a void ticket that has used more than the plant's allowance comes back as it was" {
  (keys, used) = ways_to_use[each(0..ways_to_use.size)]
  tab = on_ticket_9()
  key_in(tab, keys)
  before = (lines(tab), balance(tab), stamp(tab))
  key_in(tab, "*0 0 /0.4 *0 2   ")
  expect message(tab)
    .starts_with("The heading is corrected. Ticket 9 keeps 1.0%, since it's already {used}.")
  tab.reload()
  expect allowance_on(tab) == "Allowance 1.0% 0.60 kg"
  expect (lines(tab), balance(tab), stamp(tab)) == before
}

test "a void ticket that comes back with a new sample has to fit the plant's allowance, and gets it" {
  (keys, _) = ways_to_use[each(0..ways_to_use.size)]
  tab = on_ticket_9()
  key_in(tab, "{keys}*0 0 /00 *0   59.69 ")
  expect message(tab).ends_with("the allowance is 0.00 kg.") and stamp(tab) == "Void"
  key_in(tab, "-----60.3 ")
  expect allowance_on(tab) == "Allowance 0.0% 0.00 kg"
    and amendments(tab).last() == "[Allowance 1.0%]"
}

test "correcting a heading that isn't void leaves its allowance alone" {
  tab = open_tab("/")
  key_in(tab, "11 1 15.65 /00 *0   61 ")
  expect allowance_on(tab) == "Allowance 1.0% 0.61 kg" and amendments(tab).is_empty()
}

test "the box's hint and the blue card say which tickets get a new allowance" {
  tab = open_tab("/")
  key_in(tab, "/0")
  expect message(tab)
    == "This goes to new tickets, and waiting trucks that were never released. "
      + "Type over it, or press Enter to keep it. Esc goes back."
  expect tab.texts(css(".allowance + p")) == [
    "A new allowance goes to new tickets, waiting trucks, and void tickets as they're brought "
      + "back. A load keeps its own if it was ever released, or has already used more.",
  ]
}
