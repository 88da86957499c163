// Removing the example tickets.
import test_tabs { css, open_tab }
import ./helpers { SilentSpeaker, boxes, key_in }
import ../sound { Speaker }

with test_tabs, Speaker = SilentSpeaker {}

test "removing the examples asks first, and leaves her own tickets" {
  tab = open_tab("/")
  key_in(tab, "+ 1 100 50 21//8-")
  expect tab.count(css(".stubs button")) == 4
  key_in(tab, "//8 ")
  expect boxes(tab) == ["21", "", ""]
  key_in(tab, "//4")
  expect tab.texts(css(".loads td:first-child")) == ["9"]
}

test "the examples stay gone, in every tab, along with what was half typed on them" {
  (first, second) = (open_tab("/"), open_tab("/"))
  key_in(second, "+1 33**5 ")
  key_in(first, "/8 ")
  first.reload()
  key_in(first, "/4")
  expect first.is_visible("There are no tickets yet.")
  key_in(second, "1 100 50 ")
  expect second.is_visible("No. 0009") and boxes(second) == ["", "", ""]
}

test "removing the examples keeps a setting that this tab hasn't heard of, or couldn't save" {
  tab = open_tab("/")
  if each(true, false) {
    tab.store(:unsent, "setup", `{"allowance":20}`, is_heard: false)
  } else {
    tab.set_storage_full(true)
    key_in(tab, "/02 ")
    tab.set_storage_full(false)
  }

  key_in(tab, "/8 ")
  tab.reload()
  key_in(tab, "/0")
  expect boxes(tab) == ["2.0"] and tab.count(css(".stubs button")) == 1
}
