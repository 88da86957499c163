// Releasing the driver. The page opens on example No. 8.
import test_tabs { css, open_tab }
import ./helpers { SilentSpeaker, amendments, key_in, message, stamp }
import ../sound { Speaker }

with test_tabs, Speaker = SilentSpeaker {}

test "the driver is released only on a stamp, and the truck is then no longer waiting" {
  tab = open_tab("/")
  key_in(tab, "11 1 12//1")
  expect message(tab).starts_with("Refused. There's no stamp yet.")
  key_in(tab, ".5 /1")
  expect tab.texts(css("main .stamp span")) == ["Driver released 9:00 AM"]
  key_in(tab, "/1")
  expect message(tab) == "Refused. The driver has already been released."
  key_in(tab, "++")
  expect tab.texts(css(".stubs button")) == ["No. 7 Truck 118 · 11.3–65.6%", "New truck"]
}

test "reopening a released ticket says that its driver has gone, and its truck is waiting again" {
  tab = open_tab("/")
  key_in(tab, "11 1 12.5 /1*   10 ")
  expect message(tab).ends_with("The driver was already released on it.") and stamp(tab) == ""
  expect amendments(tab) == ["[Accept] withdrawn (driver released 9:00 AM)"]
  key_in(tab, "++")
  expect tab.count(css(".stubs button")) == 3
}
