import test_tabs { css, open_tab, role }
import ./page_tests/helpers { SilentSpeaker, balance, boxes, key_in, lines, message, stamp }
import ./sound { Speaker }

with test_tabs, Speaker = SilentSpeaker {}

test "a reload keeps the tickets, and what was half typed on each" {
  tab = open_tab("/")
  key_in(tab, "11 1 12.5 22 6+++*2   5.")
  tab.reload()
  expect tab.is_visible("No. 0007") and boxes(tab) == ["23", "6", "5."]
  key_in(tab, "**++")
  expect stamp(tab) == "Accept" and boxes(tab) == ["22", "6", ""]
}

test "a half-typed line that an earlier version of the page saved can be finished" {
  tab = open_tab("/")
  fields = ["21", "4", "2"].map(text => `{"text":"` + text + `","is_prefilled":false}`).join(",")
  tab.store(
    :tab,
    "desk",
    `{"current":7,"mode":"weighing","form":{"at":2,"fields":[` + fields + `]}}`,
  )
  tab.reload()
  key_in(tab, ".5 ")
  expect lines(tab).last() == "4 21 Film, bags 2.50 1.40 1.10"
}

test "two tabs can't both sort the last of the pile" {
  (first, second) = (open_tab("/"), open_tab("/"))
  key_in(first, "11 1 12.5")
  key_in(second, "21 5 11.4")
  key_in(first, " ")
  key_in(second, " ")
  for tab in [first, second] {
    expect balance(tab) == "54.20 kg, 3.25 kg, 2.55 kg, 60.00 kg" and lines(tab).size == 6
  }

  expect boxes(second) == ["21", "5", "11.4"]
}

test "two tabs that correct one ticket at once keep each other's corrections" {
  (first, second) = (open_tab("/"), open_tab("/"))
  key_in(first, "*3   2.4")
  key_in(second, "*3   2.5 *0  208")
  key_in(first, " *0 15   ")
  key_in(second, "  ")
  for tab in [first, second] {
    expect tab.texts(css(".lines td:nth-child(4) del")) == ["2.35", "2.50"]
    expect lines(tab)[4] == "3 31 Film, bags 2.40 0.45 1.95"
    expect tab.texts(css("main .particulars dd"))[..2] == ["14 15", "207 208"]
  }
}

test "a box that she leaves alone doesn't undo another tab's change to it" {
  (first, second) = (open_tab("/"), open_tab("/"))
  key_in(first, "*3 ")
  key_in(second, "*3   9.5 ")
  key_in(first, " 5  /5")
  key_in(second, "/5 24 ")
  key_in(first, "8  ")
  expect lines(first)[4] == "3 31 Food waste 9.50 0.45 9.05"
  expect message(first) == "The limits are 8.0% and 24.0%."
}

test "a driver isn't released on a stamp that another tab has just withdrawn" {
  (first, second) = (open_tab("/"), open_tab("/"))
  key_in(first, "11 1 12.5 /")
  key_in(second, "* 0 ")
  key_in(first, "1")
  expect message(first).starts_with("Refused. There's no stamp yet.") and stamp(first) == ""
}

test "new limits are saved on a parked ticket too" {
  tab = open_tab("/")
  key_in(tab, "/55 11 ")
  tab.reload()
  key_in(tab, "+7 ")
  expect stamp(tab) == "Reject"
}

test "a new allowance goes by what another tab has done since she opened its box" {
  (first, second) = (open_tab("/"), open_tab("/"))
  key_in(first, "/00")
  key_in(second, "11 1 15.65 +7 11 1 36.7")
  key_in(first, " ")
  key_in(second, " ")
  expect message(first)
    == "The allowance is 0.0%, and 1 ticket changed. "
      + "Ticket 8 keeps 1.0%, since it's already 0.60 kg over."
  expect lines(first).size == 6 and stamp(first) == "Accept"
  expect message(second)
    == "Refused. The tubs would be 0.10 kg over the sample, and the allowance is 0.00 kg."
}

test "limits and tubs that can't be read are reported" {
  tab = open_tab("/")
  tab.store(:unsent, "setup", "damaged")
  tab.reload()
  expect tab.has_text(role(:alert), "The saved limits and tubs can't be read")
}

const ticket_3_warning = "These saved tickets can't be read, and are left out: 3."

const settings_warning =
  "The saved limits and tubs can't be read, so check the ones that are shown, and the allowance."

fn cut_short(saved: Text?) -> Text { (saved else panic("it has been saved")).first_bytes(50) }

test "a damaged ticket doesn't hide the warning about damaged settings" {
  tab = open_tab("/")
  key_in(tab, "/621 2.4 ")
  tab.store(:unsent, "setup", cut_short(tab.stored(:unsent, "setup")))
  tab.store_file("tickets/3", cut_short(tab.stored_file("tickets/3")?.text()).bytes)
  tab.reload()
  for keys in ["", "+ 1 1 60 "] {
    key_in(tab, keys)
    expect tab.texts(css("main [role=alert]")) == [ticket_3_warning, settings_warning]
  }
}

test "each fault in storage has its own warning, whatever else is wrong" {
  (has_bad_ticket, has_bad_setup, is_full) =
    (each(false, true), each(false, true), each(false, true))
  tab = open_tab("/")
  if has_bad_ticket { tab.store_file("tickets/3", "damaged".bytes) }
  if has_bad_setup { tab.store(:unsent, "setup", "damaged") }
  tab.reload()
  tab.set_storage_full(is_full)
  key_in(tab, "31 3 1 ")
  warnings = tab.texts(role(:alert))
  expect warnings.has(ticket_3_warning) == has_bad_ticket
  expect warnings.has(settings_warning) == has_bad_setup
  expect warnings.any(it => it.contains("couldn't be saved")) == is_full
}

test "a line that can't be saved stays on the ticket, and she is told" {
  tab = open_tab("/")
  tab.set_storage_full(true)
  key_in(tab, "31 3 1 ")
  expect lines(tab).size == 6
  expect tab.has_text(role(:alert), "couldn't be saved")
}

test "two tabs that are each opening a ticket get different numbers" {
  (first, second) = (open_tab("/"), open_tab("/"))
  key_in(first, "+ 1 100 50")
  key_in(second, "+ 2 200 50 ")
  key_in(first, " ")
  expect second.is_visible("No. 0009") and first.is_visible("No. 0010")
}

test "a ticket that can't be read is reported, and never written over" {
  tab = open_tab("/")
  tab.store_file("tickets/9", "damaged".bytes)
  tab.reload()
  expect tab.has_text(role(:alert), "can't be read, and are left out: 9.")
  key_in(tab, "+ 1 100 50 ")
  expect tab.texts(css("main .serial")) == ["No. 0010"]
  expect tab.stored_file("tickets/9")?.text() == "damaged"
}

test "a line, a refusal, a stamp and its withdrawal each have their own sound" {
  tab = open_tab("/")
  key_in(tab, "31 3 1 11 1 125 -.5 * 0 ")
  expect Speaker.play.calls.map(call => call.args.tone.name)
    == ["done", "refused", "stamped", "withdrawn"]
}

test "the sound stays off once she has turned it off" {
  tab = open_tab("/")
  key_in(tab, "21//7")
  expect tab.is_visible("Sound is off.") and boxes(tab) == ["21", "", ""]
  expect Speaker.play.calls.size == 1  // The first / buzzed.
  tab.reload()
  key_in(tab, " 4 99 ")
  expect Speaker.play.calls.size == 1
  key_in(tab, "//7")
  expect tab.is_visible("Sound is on.")
}

test "removing the examples asks first, and leaves her own tickets" {
  tab = open_tab("/")
  key_in(tab, "+ 1 100 50 21//8-")
  expect tab.count(css(".stubs button")) == 4
  key_in(tab, "//8 ")
  expect boxes(tab) == ["21", "", ""]
  key_in(tab, "//4")
  expect tab.texts(css(".loads td:first-child")) == ["9"]
}

test "the examples stay gone, in every tab, along with what was half typed on them" {
  (first, second) = (open_tab("/"), open_tab("/"))
  key_in(second, "+1 33**5 ")
  key_in(first, "/8 ")
  first.reload()
  key_in(first, "/4")
  expect first.is_visible("There are no tickets yet.")
  key_in(second, "1 100 50 ")
  expect second.is_visible("No. 0009") and boxes(second) == ["", "", ""]
}
