// Closing out a sample that ends a little short, and reopening it.
import test_tabs { BrowserTab, css, open_tab }
import ./helpers {
  SilentSpeaker, amendments, balance, boxes, hold, key_in, lines, message, on_ticket_9, range,
  stamp,
}
import ../sound { Speaker }

with test_tabs, Speaker = SilentSpeaker {}

// No. 9 has 0.60 kg unsorted, which could make it an accept or a downgrade.
fn a_little_short() -> BrowserTab {
  tab = on_ticket_9()
  key_in(tab, "21 4 7.2 11 1 56.79 *2   56.8 ")
  tab
}

fn closed_out() -> BrowserTab {
  tab = a_little_short()
  key_in(tab, "/9")
  tab
}

const open_balance = "53.60 kg, 5.80 kg, 0.60 kg, 60.00 kg"
const closed_balance = "53.60 kg, 5.80 kg, 0.60 kg, 0.00 kg, 60.00 kg"

fn struck_losses(tab: BrowserTab) -> Text { tab.texts(css("[id^=line-lost] del")).join(" ") }

test "/9 closes out a sample that's short by no more than the allowance" {
  tab = on_ticket_9()
  key_in(tab, "21 4 7.2 11 1 56.79 /9")
  expect message(tab)
    == "Refused. 0.61 kg is unsorted, and the allowance for closing out is 0.60 kg."
  expect range(tab) == "9.7% to 10.7%" and stamp(tab) == ""
  key_in(tab, "*2   56.8 ")
  expect balance(tab) == open_balance and stamp(tab) == ""
  key_in(tab, "/9")
  expect message(tab)
    .starts_with("The sample is closed out, with 0.60 kg lost. The load is accepted.")
  expect Speaker.play.calls.last()?.args.tone.name == "stamped"
  for is_reloaded in [false, true] {
    if is_reloaded { tab.reload() }
    expect balance(tab) == closed_balance and lines(tab).last() == "Lost in sorting 0.60"
    expect range(tab) == "9.7% to 9.7%"
      and stamp(tab) == "Accept"
      and tab.is_visible("Driver may go")
    expect struck_losses(tab) == "" and tab.count(css("tr.marked")) == 0
  }
}

test "the slip gives the loss with the allowance, and doesn't call it unsorted" {
  tab = closed_out()
  key_in(tab, "/2")
  expect tab.texts(css("main .grounds")) == [
    "The sample's contamination is no more than 10.0%, with the sample closed out. 0.60 kg was lost "
      + "in sorting, and counts as no contaminant. The allowance is 0.60 kg. The ticket has 1 "
      + "corrected line.",
  ]
  expect tab.texts(css("main .balance div"))[2..4] == ["+ Lost 0.60 kg", "+ Unsorted 0.00 kg"]
}

test "a closed ticket refuses a line until it's reopened, and each loss stays where it was written" {
  tab = closed_out()
  key_in(tab, "/131 5 .75 ")
  expect message(tab) == "Refused. This sample is closed out. Press / twice then 9 to reopen it."
  key_in(tab, "//9")
  expect struck_losses(tab) == "Lost in sorting 0.60" and balance(tab) == open_balance
  expect amendments(tab) == ["[Accept] withdrawn (driver released 9:00 AM)"]
  expect range(tab) == "9.7% to 10.7%" and boxes(tab) == ["31", "5", ".75"]
  key_in(tab, " ")
  expect range(tab) == "10.2% to 10.7%" and stamp(tab) == "Downgrade"
  key_in(tab, "/9")
  tab.reload()
  expect lines(tab)[3..]
    == ["Lost in sorting 0.60", "3 31 Food waste 0.75 0.45 0.30", "Lost in sorting 0.30"]
  expect struck_losses(tab) == "Lost in sorting 0.60" and range(tab) == "10.2% to 10.2%"
}

test "only a correction that's written and changes a weight reopens the ticket" {
  tab = closed_out()
  for keys in ["*2  0  ", "*0 2   ", "*2   59 "] {
    key_in(tab, keys)
    expect balance(tab) == closed_balance and struck_losses(tab) == ""
  }

  expect message(tab).starts_with("Refused. The tubs would be 1.60 kg over")
  key_in(tab, "--57.3 ")
  expect struck_losses(tab) == "Lost in sorting 0.60"
  expect balance(tab) == "54.10 kg, 5.80 kg, 0.10 kg, 60.00 kg"
  expect range(tab) == "9.7% to 9.9%" and stamp(tab) == "Accept" and amendments(tab).is_empty()
}

test "new limits and voiding leave a ticket closed" {
  tab = closed_out()
  key_in(tab, "/59 20 ")
  expect stamp(tab) == "Downgrade" and balance(tab) == closed_balance
  expect amendments(tab).first() == "[Accept] withdrawn"
  key_in(tab, "*0 0 /9")
  expect stamp(tab) == "Void" and message(tab).starts_with("Refused. This ticket is void.")
  key_in(tab, "*0    ")
  expect stamp(tab) == "Downgrade" and balance(tab) == closed_balance
}

test "/9 is refused during a correction, on a void ticket and with no ticket out" {
  (keys, reason) = each(
    ("*1 ", "Finish this correction"),
    ("*0 ", "Finish this correction"),
    ("*0 0 ", "This ticket is void."),
    ("+ ", "Open a ticket first."),
  )
  (start, figures) = each(("", open_balance), ("/9", closed_balance))
  tab = a_little_short()
  key_in(tab, "{start}{keys}/9")
  expect message(tab).starts_with("Refused. {reason}")
  key_in(tab, "x+9 ")
  expect balance(tab) == figures
}

test "a stray / before a 9 closes nothing, and a held 9 closes the sample once" {
  tab = a_little_short()
  key_in(tab, "31 5 ./9")
  expect boxes(tab) == ["31", "5", "./9"] and balance(tab) == open_balance
  key_in(tab, "-/")
  hold(tab, "9", 3)
  expect boxes(tab) == ["31", "5", "."] and balance(tab) == closed_balance
}

test "the menu and the pad say which of the two /9 would do" {
  tab = a_little_short()
  for (label, figures) in [("Close out sample", closed_balance), ("Reopen sample", open_balance)] {
    key_in(tab, "/")
    expect tab.texts(css(".pad-key.offered")).last() == "9 {label}"
    tab.click(css(".commands button", showing: label))
    expect balance(tab) == figures
  }
}

test "a line isn't added to a sample that another tab has just closed out" {
  (first, second) = (a_little_short(), open_tab("/"))
  key_in(second, "31 5 .75")
  key_in(first, "/9")
  key_in(second, " ")
  expect balance(second) == closed_balance and boxes(second) == ["31", "5", ".75"]
}

test "with no stamp, the hint offers closing out, by the presses that work just then" {
  (keys, named, presses) = each(
    ("", "/", "/9"),
    ("+9 ", "/", "/9"),
    ("/1", "/", "/9"),
    ("/9/9", "/", "/9"),
    ("/511  /510  ", "/", "/9"),
    ("31", "/ twice", "//9"),
  )
  tab = a_little_short()
  key_in(tab, keys)
  expect message(tab)
    .ends_with("If your table is bare, press {named} then 9 to close out the sample.")
  key_in(tab, presses)
  expect balance(tab) == closed_balance
}

test "closing out isn't offered with a stamp, where it would be refused, or over a refused line" {
  tab = a_little_short()
  key_in(tab, each("31 5 .75 ", "*2   56.79 ", "*0 0 ", "*1 +", "99 5 .75 "))
  expect not message(tab).contains("close out")
}

test "a closed ticket's hint says how to reopen it, and what comes next" {
  (keys, next) = each(("", "/ then 1 to release the driver"), ("/1", "+ for the next truck"))
  tab = closed_out()
  key_in(tab, "{keys}+9 ")
  expect message(tab) == "This sample is closed out. Press / then 9 to reopen it. Press {next}."
}
