// Removing the example tickets.
import test_tabs { css, open_tab }
import ./helpers { SilentSpeaker, boxes, key_in }
import ../sound { Speaker }

with test_tabs, Speaker = SilentSpeaker {}

test "removing the examples asks first, and leaves her own tickets" {
  tab = open_tab("/")
  key_in(tab, "+ 1 100 50 21//8-")
  expect tab.count(css(".stubs button")) == 4
  key_in(tab, "//8 ")
  expect boxes(tab) == ["21", "", ""]
  key_in(tab, "//4")
  expect tab.texts(css(".loads td:first-child")) == ["9"]
}

test "the examples stay gone, in every tab, along with what was half typed on them" {
  (first, second) = (open_tab("/"), open_tab("/"))
  key_in(second, "+1 33**5 ")
  key_in(first, "/8 ")
  first.reload()
  key_in(first, "/4")
  expect first.is_visible("There are no tickets yet.")
  key_in(second, "1 100 50 ")
  expect second.is_visible("No. 0009") and boxes(second) == ["", "", ""]
}
