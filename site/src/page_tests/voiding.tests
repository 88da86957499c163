// Voiding a ticket, and bringing it back. The page opens on example No. 8.
import test_tabs { open_tab }
import ./helpers {
  SilentSpeaker, amendments, bands, key_in, lines, message, particulars, range, stamp,
}
import ../sound { Speaker }

with test_tabs, Speaker = SilentSpeaker {}

test "a void ticket takes no lines until it's brought back" {
  tab = open_tab("/")
  key_in(tab, "*0 0 22 6 2 ")
  expect stamp(tab) == "Void" and message(tab).starts_with("Refused. This ticket is void.")
  key_in(tab, "**0     ")
  expect stamp(tab) == "" and lines(tab).last() == "6 22 Textiles 2.00 1.35 0.65"
}

test "a void ticket that's brought back still shows that it was void, and so does its slip" {
  tab = open_tab("/")
  key_in(tab, "*0 0 *0    ")
  tab.reload()
  for keys in ["", "/2"] {
    key_in(tab, keys)
    expect amendments(tab) == ["[Void] lifted"]
  }
}

test "a void ticket gets the plant's limits and allowance together, or neither if it's refused" {
  tab = open_tab("/")
  key_in(tab, "11 1 12.5 *0 0 /55 15 /02 *0   50 ")
  expect message(tab)
    == "Refused. The tubs would be 7.45 kg over the sample, and the allowance is 1.00 kg."
  expect stamp(tab) == "Void" and amendments(tab) == ["[Accept] withdrawn"]
  expect bands(tab) == ["Accept 0 to 10.0%", "Downgrade to 20.0%", "Reject to 100%"]
  expect particulars(tab).has("Allowance 1.0% 0.60 kg")
  key_in(tab, "--60 ")
  expect stamp(tab) == "Downgrade" and range(tab) == "5.5% to 9.7%"
  expect bands(tab) == ["Accept 0 to 5.0%", "Downgrade to 15.0%", "Reject to 100%"]
  expect particulars(tab).has("Allowance 2.0% 1.20 kg")
  expect amendments(tab)
    == ["[Accept] withdrawn", "[Void] lifted", "[Limits 10.0% and 20.0%]", "[Allowance 1.0%]"]
}
