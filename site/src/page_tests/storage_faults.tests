// Damaged saves, and a full disk. test/unreadable_tickets.mjs has the reads that fail.
import test_tabs { css, open_tab, role }
import ./helpers { SilentSpeaker, key_in, lines }
import ../sound { Speaker }

with test_tabs, Speaker = SilentSpeaker {}

const ticket_3_warning = "These saved tickets can't be read, and are left out: 3."

const settings_warning =
  "The saved limits and tubs can't be read, so check the ones that are shown, and the allowance."

fn cut_short(saved: Text?) -> Text { (saved else panic("it has been saved")).first_bytes(50) }

test "a damaged ticket doesn't hide the warning about damaged settings" {
  tab = open_tab("/")
  key_in(tab, "/621 2.4 ")
  tab.store(:unsent, "setup", cut_short(tab.stored(:unsent, "setup")))
  tab.store_file("tickets/3", cut_short(tab.stored_file("tickets/3")?.text()).bytes)
  tab.reload()
  for keys in ["", "+ 1 1 60 "] {
    key_in(tab, keys)
    expect tab.texts(css("main [role=alert]")) == [ticket_3_warning, settings_warning]
  }
}

test "each fault in storage has its own warning, whatever else is wrong" {
  (has_bad_ticket, has_bad_setup, is_full) =
    (each(false, true), each(false, true), each(false, true))
  tab = open_tab("/")
  if has_bad_ticket { tab.store_file("tickets/3", "damaged".bytes) }
  if has_bad_setup { tab.store(:unsent, "setup", "damaged") }
  tab.reload()
  tab.set_storage_full(is_full)
  key_in(tab, "31 3 1 ")
  warnings = tab.texts(role(:alert))
  expect warnings.has(ticket_3_warning) == has_bad_ticket
  expect warnings.has(settings_warning) == has_bad_setup
  expect warnings.any(it => it.contains("couldn't be saved")) == is_full
}

test "a line that can't be saved stays on the ticket, and she is told" {
  tab = open_tab("/")
  tab.set_storage_full(true)
  key_in(tab, "31 3 1 ")
  expect lines(tab).size == 6
  expect tab.has_text(role(:alert), "couldn't be saved")
}

test "a ticket that can't be read is reported, and never written over" {
  tab = open_tab("/")
  tab.store_file("tickets/9", "damaged".bytes)
  tab.reload()
  expect tab.has_text(role(:alert), "can't be read, and are left out: 9.")
  key_in(tab, "+ 1 100 50 ")
  expect tab.texts(css("main .serial")) == ["No. 0010"]
  expect tab.stored_file("tickets/9")?.text() == "damaged"
}
