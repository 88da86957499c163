import test_tabs { css, open_tab }
import ../helpers { SilentSpeaker, boxes, key_in, lines, message, stamp }
import ../sound { Speaker }

with test_tabs, Speaker = SilentSpeaker {}

test "tighter limits withdraw a waiting truck's stamp, and leave a released load alone" {
  tab = open_tab("/")
  key_in(tab, "11 1 12.5 /57.5 15 ")
  expect message(tab) == "The limits are 7.5% and 15.0%. Ticket 8's stamp is withdrawn."
  expect stamp(tab) == ""
  expect tab.texts(css(".amendments li")) == ["Accept withdrawn", "Limits 10.0% and 20.0%"]
  expect tab.texts(css(".bands span:first-child"))
    == ["Accept 0 to 7.5%", "Downgrade to 15.0%", "Reject to 100%"]
  key_in(tab, "+2 ")
  expect stamp(tab) == "Accept"
  tab.reload()
  key_in(tab, "+ 1 1 100 11 5 18.21 ")
  expect stamp(tab) == "Reject"
  key_in(tab, "/5")
  expect tab.texts(css(".limits dd")) == ["up to 7.5%", "up to 15.0%", "over 15.0%"]
}

test "limits that make no sense are refused" {
  tab = open_tab("/")
  key_in(tab, "/5" + each("20  ", "0  ", " 100 ", "7.55  "))
  expect message(tab).starts_with("Refused.")
  expect tab.texts(css(".limits dd")) == ["up to 10.0%", "up to 20.0%", "over 20.0%"]
}

test "a reweighed tub counts for new lines, and not for a correction of an old one" {
  tab = open_tab("/")
  key_in(tab, "/631 .6 7 2 ")
  expect tab.texts(css(".tub-list div")).first() == "Tub 7 2.00 kg"
  key_in(tab, "-31 3 1 7 3 3 *3  6  ")
  expect lines(tab)[3] == "3 31 Textiles 2.35 0.45 1.90"
  expect lines(tab)[6..] == ["6 31 Cans 1.00 0.60 0.40", "7 7 Cans 3.00 2.00 1.00"]
}

test "a tub that's off the list is refused" {
  tab = open_tab("/")
  key_in(tab, "/631 0 -31 3 1 ")
  expect message(tab) == "Refused. There's no tub 31." and boxes(tab) == ["31", "3", "1"]
}

test "a void ticket that's brought back is judged by the limits of the other waiting trucks" {
  tab = open_tab("/")
  key_in(tab, "*0 0 /55 15 *0    11 1 12.5 ")
  expect stamp(tab) == "Downgrade"
}

test "a load whose driver has gone keeps its limits while a correction has it reopened" {
  tab = open_tab("/")
  key_in(tab, "+2 *5 0 /55 15 *5    ")
  expect stamp(tab) == "Accept"
}

test "she is told when new limits call a parked truck's load" {
  tab = open_tab("/")
  key_in(tab, "/55 11 ")
  expect message(tab) == "The limits are 5.0% and 11.0%. Ticket 7's load is rejected."
  expect Speaker.play.calls.map(call => call.args.tone.name) == ["stamped"]
}

test "her settings outlast each other's changes, in any order, and a reload" {
  changes: List<Text> = ["/631 .6 -", "/58 16 ", "/7", "/8 ", "/02.5 "]
  first = each(0..changes.size)
  tab = open_tab("/")
  key_in(tab, changes[first..].join("") + changes[..first].join(""))
  tab.reload()
  key_in(tab, "/7")
  expect message(tab) == "Sound is on." and tab.count(css(".commands button")) == 9
  key_in(tab, "/5")
  expect boxes(tab) == ["8.0", "16.0"] and tab.texts(css(".tub-list div")).has("Tub 31 0.60 kg")
  expect tab.texts(css(".allowance dd")) == ["up to 2.5% of the sample"]
}
