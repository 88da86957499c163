// Which sound is asked for, and turning it off.
import test_tabs { open_tab }
import ./helpers { SilentSpeaker, boxes, key_in }
import ../sound { Speaker }

with test_tabs, Speaker = SilentSpeaker {}

test "a line, a refusal, a stamp and its withdrawal each have their own sound" {
  tab = open_tab("/")
  key_in(tab, "31 3 1 11 1 125 -.5 * 0 ")
  expect Speaker.play.calls.map(call => call.args.tone.name)
    == ["done", "refused", "stamped", "withdrawn"]
}

test "the sound stays off once she has turned it off" {
  tab = open_tab("/")
  key_in(tab, "21//7")
  expect tab.is_visible("Sound is off.") and boxes(tab) == ["21", "", ""]
  expect Speaker.play.calls.size == 1  // The first / buzzed.
  tab.reload()
  key_in(tab, " 4 99 ")
  expect Speaker.play.calls.size == 1
  key_in(tab, "//7")
  expect tab.is_visible("Sound is on.")
}
