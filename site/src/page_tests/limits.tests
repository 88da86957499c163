// New limits, and which tickets get them. The page opens on example No. 8.
import test_tabs { css, open_tab }
import ./helpers { SilentSpeaker, amendments, bands, key_in, message, stamp }
import ../sound { Speaker }

with test_tabs, Speaker = SilentSpeaker {}

test "tighter limits withdraw a waiting truck's stamp, and leave a released load alone" {
  tab = open_tab("/")
  key_in(tab, "11 1 12.5 /57.5 15 ")
  expect message(tab) == "The limits are 7.5% and 15.0%. Ticket 8's stamp is withdrawn."
  expect stamp(tab) == ""
  expect amendments(tab) == ["[Accept] withdrawn", "[Limits 10.0% and 20.0%]"]
  expect bands(tab) == ["Accept 0 to 7.5%", "Downgrade to 15.0%", "Reject to 100%"]
  key_in(tab, "+2 ")
  expect stamp(tab) == "Accept"
  tab.reload()
  key_in(tab, "+ 1 1 100 11 5 18.21 ")
  expect stamp(tab) == "Reject"
  key_in(tab, "/5")
  expect tab.texts(css(".limits dd")) == ["up to 7.5%", "up to 15.0%", "over 15.0%"]
}

test "limits that make no sense are refused" {
  tab = open_tab("/")
  key_in(tab, "/5" + each("20  ", "0  ", " 100 ", "7.55  "))
  expect message(tab).starts_with("Refused.")
  expect tab.texts(css(".limits dd")) == ["up to 10.0%", "up to 20.0%", "over 20.0%"]
}

test "a void ticket that's brought back is judged by the limits of the other waiting trucks" {
  tab = open_tab("/")
  key_in(tab, "*0 0 /55 15 *0    11 1 12.5 ")
  expect stamp(tab) == "Downgrade"
}

test "a load whose driver has gone keeps its limits while a correction has it reopened" {
  tab = open_tab("/")
  key_in(tab, "+2 *5 0 /55 15 *5    ")
  expect stamp(tab) == "Accept"
}

test "she is told when new limits call a parked truck's load" {
  tab = open_tab("/")
  key_in(tab, "/55 11 ")
  expect message(tab) == "The limits are 5.0% and 11.0%. Ticket 7's load is rejected."
  expect Speaker.play.calls.map(call => call.args.tone.name) == ["stamped"]
}
