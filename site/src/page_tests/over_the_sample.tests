// Tubs that come to a little more than their sample. The page opens on example No. 8.
import test_tabs { css, open_tab }
import ./helpers {
  SilentSpeaker, amendments, balance, boxes, key_in, lines, message, on_ticket_9, particulars,
  range, stamp,
}
import ../sound { Speaker }

with test_tabs, Speaker = SilentSpeaker {}

fn too_far(over: Str, allowed: Str) -> Text {
  "Refused. The tubs would be {over} kg over the sample, and the allowance is {allowed} kg."
}

test "a last tub may be over by the allowance, and counts for what was left" {
  tab = open_tab("/")
  key_in(tab, "11 1 15.66 ")
  expect message(tab) == too_far("0.61", "0.60") and boxes(tab) == ["11", "1", "15.66"]
  expect not tab.is_visible("Over") and not tab.is_visible("Counts")
  key_in(tab, "-5 ")
  expect message(tab).starts_with("Line 6: Paper, card, 12.45 kg net, which counts for 11.85 kg.")
  expect lines(tab)[4..]
    == ["5 32 Food waste 1.85 0.50 1.35", "6 11 Paper, card 15.65 3.20 12.45 11.85"]
  expect tab.texts(css(".lines th"))[5..7] == ["Net kg", "Counts"]
  expect balance(tab) == "56.75 kg, 3.25 kg, 0.00 kg, 60.00 kg"
  expect range(tab) == "5.5% to 5.5%" and stamp(tab) == "Accept"
  expect particulars(tab).has("Over 0.60 kg")
  key_in(tab, "/2")
  expect tab.texts(css("main .grounds")) == [
    "The sample's contamination is no more than 10.0%, with all of it sorted. The tubs came to "
      + "0.60 kg over the sample, which isn't counted. The allowance is 0.60 kg.",
  ]
  key_in(tab, "-/9")
  expect message(tab) == "Refused. Nothing is unsorted, so there's nothing to close out."
  key_in(tab, "31 4 .46 ")
  expect message(tab) == too_far("0.61", "0.60") and lines(tab).size == 6
}

test "tubs past the end of the sample don't move its stamp, until a correction makes them count" {
  tab = on_ticket_9()
  key_in(tab, "11 1 57.2 /121 4 7.7 31 5 .65 ")
  expect lines(tab)[1..]
    == ["2 21 Film, bags 7.70 1.40 6.30 6.00", "3 31 Food waste 0.65 0.45 0.20 0.00"]
  expect particulars(tab).has("Over 0.50 kg") and range(tab) == "10.0% to 10.0%"
  expect stamp(tab) == "Accept" and tab.is_visible("Driver released 9:00 AM")
  tab.reload()
  key_in(tab, "/2")
  expect tab.texts(css("main .worst li")) == ["Film, bags 6.00 kg 10.0% of the sample"]
  key_in(tab, "-*1   56.2 ")
  expect lines(tab)[2..] == ["2 21 Film, bags 7.70 1.40 6.30", "3 31 Food waste 0.65 0.45 0.20"]
  expect not tab.is_visible("Over") and balance(tab) == "53.00 kg, 6.50 kg, 0.50 kg, 60.00 kg"
  expect range(tab) == "10.9% to 11.7%" and stamp(tab) == "Downgrade"
  expect amendments(tab) == ["[Accept] withdrawn (driver released 9:00 AM)"]
}

test "a corrected sample is judged by its own allowance" {
  tab = open_tab("/")
  key_in(tab, "*0   47.67 ")
  expect message(tab) == too_far("0.48", "0.47")
  key_in(tab, "-8 ")
  expect particulars(tab)[2..5]
    == ["Sample kg 60.00 47.68", "Allowance 1.0% 0.47 kg", "Over 0.47 kg"]
  expect lines(tab).last() == "5 32 Food waste 1.85 0.50 1.35 0.88"
  expect balance(tab) == "44.90 kg, 2.78 kg, 0.00 kg, 47.68 kg"
  expect range(tab) == "5.9% to 5.9%" and stamp(tab) == "Accept"
  key_in(tab, "/3")
  expect tab.texts(css(".comparison .bar.now"))[..2] == ["4.0", "1.9"]
}

test "with an allowance of 0%, a new ticket takes nothing over, and an older one keeps what it took" {
  tab = open_tab("/")
  key_in(tab, "11 1 15.65 /05.1 ")
  expect message(tab).starts_with("Refused.")
  key_in(tab, "---0 ")
  expect particulars(tab).has("Allowance 1.0% 0.60 kg") and lines(tab).size == 6
  key_in(tab, "+ 1 1 60 11 1 63.21 ")
  expect particulars(tab).has("Allowance 0.0% 0.00 kg") and message(tab) == too_far("0.01", "0.00")
}

test "the tubs of the heaviest sample may total more than the scale can show" {
  tab = open_tab("/")
  key_in(tab, "/05 + 1 1 999.99 33 1 999.99 33 4 50.79 ")
  expect particulars(tab).has("Over 49.99 kg")
  expect balance(tab) == "999.59 kg, 0.40 kg, 0.00 kg, 999.99 kg"
  key_in(tab, "33 4 999.99 ")
  expect message(tab) == too_far("1049.58", "49.99")
  key_in(tab, "**0   .01 ")
  expect message(tab) == too_far("1049.97", "0.00")
}
