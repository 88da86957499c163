// Correcting a line or the heading. The page opens on example No. 8.
import test_tabs { css, open_tab }
import ./helpers { SilentSpeaker, amendments, balance, boxes, key_in, lines, message, range, stamp }
import ../sound { Speaker }

with test_tabs, Speaker = SilentSpeaker {}

test "a corrected line stays, struck through, above its replacement" {
  tab = open_tab("/")
  key_in(tab, "*3 ")
  expect boxes(tab) == ["31", "4", "2.35"]
  expect tab.texts(css("tr.marked")) == ["3 31 Film, bags 2.35 0.45 1.90"]
  key_in(tab, "  3.25 ")
  expect lines(tab)[2..4] == ["3 31 Film, bags 2.35 0.45 1.90", "3 31 Film, bags 3.25 0.45 2.80"]
  expect tab.texts(css(".lines del")).join(" ") == "3 31 Film, bags 2.35 0.45 1.90"
  expect balance(tab) == "44.90 kg, 4.15 kg, 10.95 kg, 60.00 kg"
}

test "striking a line out withdraws the stamp, and writing it again brings that back" {
  tab = open_tab("/")
  key_in(tab, "11 1 12.5 * 0 ")
  expect message(tab) == "Line 6 is struck out. The accept stamp is withdrawn."
  expect stamp(tab) == "" and range(tab) == "5.5% to 25.2%"
  expect amendments(tab) == ["[Accept] withdrawn"]
  key_in(tab, "*    ")
  expect stamp(tab) == "Accept" and lines(tab).size == 7
}

test "an impossible correction is refused, and dropping it brings back the half-typed line" {
  tab = open_tab("/")
  key_in(tab, "22 6 1.**1   99 ")
  expect boxes(tab) == ["11", "1", "99"] and message(tab).contains("59.30 kg over")
  key_in(tab, "**5")
  expect boxes(tab) == ["22", "6", "1.5"] and lines(tab).size == 5
  expect balance(tab) == "44.90 kg, 3.25 kg, 11.85 kg, 60.00 kg"
}

test "the sample's weight is line 0, and can't go far below what's sorted" {
  tab = open_tab("/")
  key_in(tab, "*0   47 ")
  expect message(tab)
    == "Refused. The tubs would be 1.15 kg over the sample, and the allowance is 0.47 kg."
  key_in(tab, "--50 ")
  expect tab.texts(css(".particulars dd"))[..3] == ["14", "207", "60.00 50.00"]
  expect tab.texts(css(".particulars del")) == ["60.00"]
  expect range(tab) == "6.5% to 10.2%"
}

test "corrections stay struck through after whatever is done next, and after a reload" {
  tab = open_tab("/")
  key_in(tab, "11 1 12.5 * 0 *0  208  /5 25 *3   2.4 11 1 12.5 ")
  (next, stamps) = each(
    ("/1", "[Accept] withdrawn"),
    ("31 3 .5 ", "[Accept] withdrawn"),
    ("*0 0 ", "[Accept] withdrawn, [Accept] withdrawn"),
    ("*0 0 *0    ", "[Accept] withdrawn, [Accept] withdrawn, [Void] lifted"),
  )
  key_in(tab, next)
  tab.reload()
  expect tab.texts(css("main .particulars del")) == ["207"]
  expect amendments(tab).join(", ") == "{stamps}, [Limits 10.0% and 20.0%]"
  expect tab.texts(css(".lines del")).join(" ")
    == "3 31 Film, bags 2.35 0.45 1.90 6 11 Paper, card 12.50 3.20 9.30"
}

test "a second correction leaves the first showing, on the ticket and on its slip" {
  tab = open_tab("/")
  key_in(tab, "*0 15   /5 25 11 1 12.5 *   10 ")
  key_in(tab, "*0 16 208  /5 30 *   13 *   11 ")
  expect tab.texts(css(".lines td:nth-child(4) del")) == ["12.50", "10.00", "13.00"]
  for keys in ["", "/2"] {
    key_in(tab, keys)
    expect tab.texts(css("main .particulars del")) == ["14", "15", "207"]
    expect amendments(tab) == [
      "[Accept] withdrawn",
      "[Accept] withdrawn",
      "[Limits 10.0% and 20.0%]",
      "[Limits 10.0% and 25.0%]",
    ]
  }
}

test "a correction that changes nothing says so, and strikes nothing through" {
  tab = open_tab("/")
  key_in(tab, "11 1 12.5 *3    ")
  expect message(tab) == "Line 3 is unchanged."
  key_in(tab, "*0    ")
  expect message(tab) == "The heading is unchanged."
  expect tab.count(css("main del")) == 0 and stamp(tab) == "Accept"
}
