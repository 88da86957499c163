// Keys that are typed on top of a refused entry. The page opens on example No. 8.
import test_tabs { css, open_tab }
import ./helpers {
  SilentSpeaker, balance, boxes, key_in, lines, message, on_ticket_9, particulars, range, stamp,
}
import ../sound { Speaker }

with test_tabs, Speaker = SilentSpeaker {}

test "her next tub doesn't join a refused line, even after parking or a reload" {
  tab = open_tab("/")
  for at, keys in ["21 4 0 11 ", " ", "++7 +8  ", " "] {
    if at == 3 { tab.reload() }
    key_in(tab, keys)
    expect lines(tab).size == 5 and range(tab) == "5.5% to 25.2%" and stamp(tab) == ""
    expect boxes(tab) == ["21", "4", "011"]
    expect message(tab).starts_with("Refused.") and message(tab).contains("Erase first")
  }

  key_in(tab, "---2.4 ")
  expect lines(tab).last() == "6 21 Film, bags 2.40 1.40 1.00" and range(tab) == "7.1% to 25.2%"
}

test "her first tub doesn't join a refused sample's weight" {
  tab = open_tab("/")
  key_in(tab, "+ 1 1 0 21 ")
  expect tab.is_visible("New ticket") and boxes(tab) == ["1", "1", "021"]
  key_in(tab, "---60 ")
  expect tab.is_visible("No. 0009") and tab.texts(css("main .particulars dd"))[2] == "60.00"
}

test "a refused line that she hasn't added to goes in at a bare Enter, once there's room for it" {
  tab = open_tab("/")
  key_in(tab, "11 1 16.2 ")
  expect message(tab)
    == "Refused. The tubs would be 1.15 kg over the sample, and the allowance is 0.60 kg."
  key_in(tab, "**0   62 ")
  expect boxes(tab) == ["11", "1", "16.2"]
  key_in(tab, " ")
  expect balance(tab) == "57.90 kg, 3.25 kg, 0.85 kg, 62.00 kg"
  expect range(tab) == "5.3% to 6.7%" and stamp(tab) == "Accept"
}

test "keys meant for a new truck don't rewrite a line whose correction was left open" {
  tab = on_ticket_9()
  key_in(tab, "21 4 3.9 *1 + 4 20 ")
  expect lines(tab) == ["1 21 Film, bags 3.90 1.40 2.50"] and stamp(tab) == ""
  expect message(tab).starts_with("Refused.") and boxes(tab) == ["21", "4", "20"]
  key_in(tab, "--4.9 ")
  expect lines(tab).last() == "1 21 Film, bags 4.90 1.40 3.50" and range(tab) == "5.9% to 100.0%"
}

test "a correction that she doesn't add to is still finished by Enter after a refused +" {
  tab = on_ticket_9()
  key_in(tab, "21 4 3.9 *1   4.9++ ")
  expect lines(tab).last() == "1 21 Film, bags 4.90 1.40 3.50"
}

test "keys that follow a refused + or release change neither the heading nor a line" {
  tab = on_ticket_9()
  key_in(tab, "21 4 3.9 " + each("*0 + 14 20 ", "*1 /111 1 12.5 "))
  expect particulars(tab)[..3] == ["Route 1", "Truck 1", "Sample kg 60.00"]
  expect lines(tab) == ["1 21 Film, bags 3.90 1.40 2.50"] and message(tab).starts_with("Refused.")
}
