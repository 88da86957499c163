// The page as a whole. Each rule's tests are in page_tests/, under its name.
import test_tabs { css, open_tab }
import ./page_tests/helpers { SilentSpeaker, key_in, message, range, stamp }
import ./sound { Speaker }

with test_tabs, Speaker = SilentSpeaker {}

// This is README.md's example.
test "one truck goes from its heading to its slip" {
  tab = open_tab("/")
  key_in(tab, "+ ")
  expect tab.is_visible("New ticket")
  key_in(tab, "14 300 60 ")
  expect message(tab) == "Ticket 9 is open, with 60.00 kg to sort."
  expect range(tab) == "0.0% to 100.0%"
  key_in(tab, "11 1 33.2 ")
  expect message(tab) == "Line 1: Paper, card, 30.00 kg net." and range(tab) == "0.0% to 50.0%"
  key_in(tab, "21 4 3.9 ")
  expect message(tab) == "Line 2: Film, bags, 2.50 kg net."
  expect range(tab) == "4.2% to 50.0%" and stamp(tab) == ""
  key_in(tab, "12 0 27.65 ")
  expect message(tab).starts_with("Line 3: Glass, 24.50 kg net. The load is accepted.")
  expect range(tab) == "4.2% to 9.2%" and stamp(tab) == "Accept"
  key_in(tab, "/1")
  expect message(tab) == "Truck 300 is released. Press + for the next truck."
  key_in(tab, "/2")
  expect tab.texts(css("main .worst li")) == ["Film, bags 2.50 kg 4.2% of the sample"]
}

test "clicking and typing at random breaks nothing" {
  set_time_limit(120s)
  open_tab("/").run_random_steps(60)
}
