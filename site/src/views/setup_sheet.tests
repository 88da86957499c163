import test_tabs { BrowserTab, css, open_tab }
import ../helpers {
  SilentSpeaker, amendments, balance, boxes, key_in, lines, message, on_ticket_9, particulars,
  range, stamp,
}
import ../sound { Speaker }

with test_tabs, Speaker = SilentSpeaker {}

test "tighter limits withdraw a waiting truck's stamp, and leave a released load alone" {
  tab = open_tab("/")
  key_in(tab, "11 1 12.5 /57.5 15 ")
  expect message(tab) == "The limits are 7.5% and 15.0%. Ticket 8's stamp is withdrawn."
  expect stamp(tab) == ""
  expect amendments(tab) == ["[Accept] withdrawn", "[Limits 10.0% and 20.0%]"]
  expect tab.texts(css(".bands span:first-child"))
    == ["Accept 0 to 7.5%", "Downgrade to 15.0%", "Reject to 100%"]
  key_in(tab, "+2 ")
  expect stamp(tab) == "Accept"
  tab.reload()
  key_in(tab, "+ 1 1 100 11 5 18.21 ")
  expect stamp(tab) == "Reject"
  key_in(tab, "/5")
  expect tab.texts(css(".limits dd")) == ["up to 7.5%", "up to 15.0%", "over 15.0%"]
}

test "limits that make no sense are refused" {
  tab = open_tab("/")
  key_in(tab, "/5" + each("20  ", "0  ", " 100 ", "7.55  "))
  expect message(tab).starts_with("Refused.")
  expect tab.texts(css(".limits dd")) == ["up to 10.0%", "up to 20.0%", "over 20.0%"]
}

test "a reweighed tub counts for new lines, and not for a correction of an old one" {
  tab = open_tab("/")
  key_in(tab, "/631 .6 /67 2 /6")
  expect tab.texts(css(".tub-list div")).first() == "Tub 7 2.00 kg"
  key_in(tab, "-31 3 1 7 3 3 *3  6  ")
  expect lines(tab)[3] == "3 31 Textiles 2.35 0.45 1.90"
  expect lines(tab)[6..] == ["6 31 Cans 1.00 0.60 0.40", "7 7 Cans 3.00 2.00 1.00"]
}

test "a tub that's off the list is refused" {
  tab = open_tab("/")
  key_in(tab, "/631 0 31 3 1 ")
  expect message(tab) == "Refused. There's no tub 31." and boxes(tab) == ["31", "3", "1"]
}

test "a void ticket that's brought back is judged by the limits of the other waiting trucks" {
  tab = open_tab("/")
  key_in(tab, "*0 0 /55 15 *0    11 1 12.5 ")
  expect stamp(tab) == "Downgrade"
}

test "a load whose driver has gone keeps its limits while a correction has it reopened" {
  tab = open_tab("/")
  key_in(tab, "+2 *5 0 /55 15 *5    ")
  expect stamp(tab) == "Accept"
}

test "she is told when new limits call a parked truck's load" {
  tab = open_tab("/")
  key_in(tab, "/55 11 ")
  expect message(tab) == "The limits are 5.0% and 11.0%. Ticket 7's load is rejected."
  expect Speaker.play.calls.map(call => call.args.tone.name) == ["stamped"]
}

test "her settings outlast each other's changes, in any order, and a reload" {
  changes: List<Text> = ["/631 .6 ", "/58 16 ", "/7", "/8 ", "/02.5 "]
  first = each(0..changes.size)
  tab = open_tab("/")
  key_in(tab, changes[first..].join("") + changes[..first].join(""))
  tab.reload()
  key_in(tab, "/7")
  expect message(tab) == "Sound is on." and tab.count(css(".commands button")) == 9
  key_in(tab, "/5")
  expect boxes(tab) == ["8.0", "16.0"] and tab.texts(css(".tub-list div")).has("Tub 31 0.60 kg")
  expect tab.texts(css(".allowance dd")) == ["up to 2.5% of the sample"]
}

fn allowance_on(tab: BrowserTab) -> Text { particulars(tab)[3] }

test "a new allowance goes to the waiting trucks, and a released load keeps its own" {
  tab = open_tab("/")
  key_in(tab, "/02 ")
  expect message(tab) == "The allowance is 2.0%, and 2 tickets changed."
  if each(false, true) { tab.reload() }
  for sheet in ["", "/2"] {
    key_in(tab, sheet)
    expect allowance_on(tab) == "Allowance 2.0% 1.20 kg" and amendments(tab) == ["[Allowance 1.0%]"]
    expect range(tab) == "5.5% to 25.2%"
  }

  expect tab.is_visible("Load sample slip")
  key_in(tab, "+7 ")
  expect allowance_on(tab) == "Allowance 2.0% 1.23 kg"
  key_in(tab, "+1 ")
  expect allowance_on(tab) == "Allowance 1.0% 0.60 kg" and amendments(tab).is_empty()
}

test "a refused line can be tried again under a new allowance" {
  tab = open_tab("/")
  key_in(tab, "11 1 15.66 ")
  expect message(tab).starts_with("Refused.")
  key_in(tab, "//01.5 ")
  expect allowance_on(tab) == "Allowance 1.5% 0.90 kg" and boxes(tab) == ["11", "1", "15.66"]
  key_in(tab, " ")
  expect lines(tab).last() == "6 11 Paper, card 15.66 3.20 12.46 11.85"
  expect particulars(tab).has("Over 0.61 kg")
  expect range(tab) == "5.5% to 5.5%" and stamp(tab) == "Accept"
}

test "a sample can be closed out once the allowance is raised far enough" {
  tab = on_ticket_9()
  key_in(tab, "21 4 7.2 11 1 56.5 /9")
  refusal = "Refused. 0.90 kg is unsorted, and the allowance for closing out is"
  expect message(tab) == "{refusal} 0.60 kg." and range(tab) == "9.7% to 11.2%"
  key_in(tab, "/01.4 ")
  expect message(tab) == "The allowance is 1.4%, and 3 tickets changed."
  key_in(tab, "/9")
  expect message(tab) == "{refusal} 0.84 kg."
  key_in(tab, "/01.5 ")
  expect stamp(tab) == ""
    and message(tab)
      == "The allowance is 1.5%, and 3 tickets changed. "
        + "If your table is bare, press / then 9 to close out the sample."
  key_in(tab, "/9")
  expect lines(tab).last() == "Lost in sorting 0.90"
  expect range(tab) == "9.7% to 9.7%" and stamp(tab) == "Accept"
  expect amendments(tab) == ["[Allowance 1.0%]", "[Allowance 1.4%]"]
}

test "a waiting truck's lines go by a lower allowance too" {
  tab = open_tab("/")
  key_in(tab, "/00 11 1 15.06 ")
  expect allowance_on(tab) == "Allowance 0.0% 0.00 kg"
  expect message(tab)
    == "Refused. The tubs would be 0.01 kg over the sample, and the allowance is 0.00 kg."
  key_in(tab, "-5 ")
  expect lines(tab).last() == "6 11 Paper, card 15.05 3.20 11.85"
  expect not tab.is_visible("Over") and stamp(tab) == "Accept"
}

test "a load whose driver has gone keeps its allowance while a correction has it reopened" {
  tab = on_ticket_9()
  key_in(tab, "11 1 57.2 /1*1   50 /03 ")
  expect message(tab) == "The allowance is 3.0%, and 2 tickets changed."
  expect allowance_on(tab) == "Allowance 1.0% 0.60 kg"
  expect amendments(tab) == ["[Accept] withdrawn (driver released 9:00 AM)"]
}

test "a new allowance leaves a closed ticket closed" {
  tab = on_ticket_9()
  key_in(tab, "21 4 7.2 11 1 56.8 /9/02 ")
  expect message(tab) == "The allowance is 2.0%, and 3 tickets changed."
  expect allowance_on(tab) == "Allowance 2.0% 1.20 kg" and amendments(tab) == ["[Allowance 1.0%]"]
  expect balance(tab) == "53.60 kg, 5.80 kg, 0.60 kg, 0.00 kg, 60.00 kg" and stamp(tab) == "Accept"
}

test "an allowance that's kept or refused changes no ticket" {
  tab = open_tab("/")
  saved = [7, 8].map(number => tab.stored_file("tickets/{number}")?.text())
  key_in(tab, "/0 ")
  expect message(tab) == "The allowance is 1.0%, and 0 tickets changed."
  key_in(tab, "/05.1 ")
  expect message(tab).starts_with("Refused.")
  key_in(tab, "x")
  expect allowance_on(tab) == "Allowance 1.0% 0.60 kg" and amendments(tab).is_empty()
  expect saved.all(text => text is not none)
  expect saved == [7, 8].map(number => tab.stored_file("tickets/{number}")?.text())
}

// Each way to use 0.30 kg of No. 9's allowance, which is 0.5%, and what a message calls it.
const ways_to_use: List<(Text, Text)> = [
  ("21 4 7.2 11 1 57.7 ", "0.30 kg over"),
  ("21 4 7.2 11 1 57.1 /9", "closed out with 0.30 kg lost"),
]

test "a ticket that has used more than a lower allowance keeps its own, and she is told" {
  (keys, used) = ways_to_use[each(0..ways_to_use.size)]
  tab = on_ticket_9()
  key_in(tab, keys)
  before = (lines(tab), balance(tab), stamp(tab))
  key_in(tab, "/0.4 ")
  expect message(tab)
    == "The allowance is 0.4%, and 2 tickets changed. "
      + "Ticket 9 keeps 1.0%, since it's already {used}."
  tab.reload()
  expect allowance_on(tab) == "Allowance 1.0% 0.60 kg" and amendments(tab).is_empty()
  key_in(tab, "/0.5 ")
  expect message(tab) == "The allowance is 0.5%, and 3 tickets changed."
  expect allowance_on(tab) == "Allowance 0.5% 0.30 kg"
  expect (lines(tab), balance(tab), stamp(tab)) == before
}

test "a ticket that kept its allowance gets the plant's when that's next set, if it fits by then" {
  tab = open_tab("/")
  key_in(tab, "11 1 15.65 /00 *6   15 ")
  expect allowance_on(tab) == "Allowance 1.0% 0.60 kg"
  key_in(tab, "/0 ")
  expect message(tab) == "The allowance is 0.0%, and 1 ticket changed."
  expect allowance_on(tab) == "Allowance 0.0% 0.00 kg"
}

test "a void ticket gets the plant's allowance only as it's brought back" {
  tab = on_ticket_9()
  key_in(tab, "*0 0 /02.5 ")
  expect message(tab).starts_with("The allowance is 2.5%, and 2 tickets changed.")
  key_in(tab, each("", "*0 0 ", "*0   0 **"))
  expect allowance_on(tab) == "Allowance 1.0% 0.60 kg" and amendments(tab).is_empty()
  key_in(tab, "*0    ")
  expect message(tab) == "The heading is corrected."
  expect allowance_on(tab) == "Allowance 2.5% 1.50 kg"
  expect amendments(tab) == ["[Void] lifted", "[Allowance 1.0%]"]
}

test "a void ticket whose driver was released comes back with its own allowance" {
  tab = on_ticket_9()
  key_in(tab, "11 1 57.2 /1*0 0 /02.5 *0    ")
  expect message(tab).starts_with("The heading is corrected. The load is accepted.")
  expect allowance_on(tab) == "Allowance 1.0% 0.60 kg"
  expect amendments(tab) == ["[Accept] withdrawn (driver released 9:00 AM)", "[Void] lifted"]
}

test "the sample that brings a void ticket back is judged by the plant's allowance" {
  (allowance, too_light, refusal, lightest, shown) = each(
    ("2.5", "46.97", "1.18 kg over the sample, and the allowance is 1.17", "46.98", "2.5% 1.17"),
    ("0", "48.14", "0.01 kg over the sample, and the allowance is 0.00", "48.15", "0.0% 0.00"),
  )
  tab = open_tab("/")
  key_in(tab, "*0 0 /0{allowance} *0   {too_light} ")
  expect message(tab) == "Refused. The tubs would be {refusal} kg."
  expect allowance_on(tab) == "Allowance 1.0% 0.60 kg" and stamp(tab) == "Void"
  key_in(tab, "-----{lightest} ")
  expect allowance_on(tab) == "Allowance {shown} kg" and stamp(tab) == "Accept"
}

test "a void ticket that has used more than the plant's allowance comes back as it was" {
  (keys, used) = ways_to_use[each(0..ways_to_use.size)]
  tab = on_ticket_9()
  key_in(tab, keys)
  before = (lines(tab), balance(tab), stamp(tab))
  key_in(tab, "*0 0 /0.4 *0 2   ")
  expect message(tab)
    .starts_with("The heading is corrected. Ticket 9 keeps 1.0%, since it's already {used}.")
  tab.reload()
  expect allowance_on(tab) == "Allowance 1.0% 0.60 kg"
  expect (lines(tab), balance(tab), stamp(tab)) == before
}

test "but with a new sample it has to fit the plant's allowance, and gets it" {
  (keys, _) = ways_to_use[each(0..ways_to_use.size)]
  tab = on_ticket_9()
  key_in(tab, "{keys}*0 0 /00 *0   59.69 ")
  expect message(tab).ends_with("the allowance is 0.00 kg.") and stamp(tab) == "Void"
  key_in(tab, "-----60.3 ")
  expect allowance_on(tab) == "Allowance 0.0% 0.00 kg"
    and amendments(tab).last() == "[Allowance 1.0%]"
}

test "correcting a heading that isn't void leaves its allowance alone" {
  tab = open_tab("/")
  key_in(tab, "11 1 15.65 /00 *0   61 ")
  expect allowance_on(tab) == "Allowance 1.0% 0.61 kg" and amendments(tab).is_empty()
}

test "the box's hint and the blue card say which tickets get a new allowance" {
  tab = open_tab("/")
  key_in(tab, "/0")
  expect message(tab)
    == "This goes to new tickets, and waiting trucks that were never released. "
      + "Type over it, or press Enter to keep it. Esc goes back."
  expect tab.texts(css(".allowance + p")) == [
    "A new allowance goes to new tickets, waiting trucks, and void tickets as they're brought "
      + "back. A load keeps its own if it was ever released, or has already used more.",
  ]
}

test "a line that's keyed straight after reweighing a tub is a line" {
  tab = open_tab("/")
  key_in(tab, "/613 3.3 ")
  told = (message(tab), tab.is_visible("No. 0008"))
  key_in(tab, "11 1 12.5 ")
  expect tab.texts(css(".tubs div"))[..3] == ["11 3.20", "12 3.15", "13 3.30"]
  expect lines(tab).last() == "6 11 Paper, card 12.50 3.20 9.30" and stamp(tab) == "Accept"
  expect told == ("Tub 13 weighs 3.30 kg empty. It was 3.25 kg.", true)
}

test "taking a tub off brings her back to her half-typed line" {
  tab = open_tab("/")
  key_in(tab, "11 1 12//633 0 ")
  expect boxes(tab) == ["11", "1", "12"]
  expect message(tab) == "Tub 33 is off the list. It was 0.40 kg."
  key_in(tab, ".5 ")
  expect lines(tab).last() == "6 11 Paper, card 12.50 3.20 9.30"
}

test "a tub that wasn't listed has no old weight to give" {
  (keys, told) = each(("7 2 ", "Tub 7 weighs 2.00 kg empty."), ("7 0 ", "Tub 7 is off the list."))
  tab = open_tab("/")
  key_in(tab, "/6{keys}")
  expect message(tab) == told
}
