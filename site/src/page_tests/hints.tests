// The hints, the pad and the menu name the presses that work just then.
import test_tabs { css, open_tab }
import ./helpers { SilentSpeaker, key_in, message }
import ../sound { Speaker }

with test_tabs, Speaker = SilentSpeaker {}

test "she is told to press a sign again only while that would take it out" {
  tab = open_tab("/")
  key_in(tab, "2+")
  expect message(tab)
    == "Refused. A sign can't be part of an entry. Erase the +, or press it again if you meant it."
  key_in(tab, "1")
  expect message(tab).ends_with("entry. Erase the +, or press Esc to drop the entry.")
  tab.reload()
  expect message(tab) == "Erase the +, or press Esc to drop the entry."
  key_in(tab, "--")
  expect message(tab).starts_with("Key the tub")
}

test "each hint names presses that work just then, even in a notice that she has typed past" {
  (keys, hint, presses, outcome) = each(
    ("11 1 12.5 ", "accepted. Press / then 1 to", "/1", "Driver released 9:00 AM"),
    ("11 1 12.5 3", "accepted. Press / twice then 1 to", "//1", "Driver released 9:00 AM"),
    ("11 1 12.5 3-", "accepted. Press / then 1 to", "/1", "Driver released 9:00 AM"),
    ("11 1 12.5 3***", "called. Press / twice then 1 to", "//1", "Driver released 9:00 AM"),
    ("11 1 12.5 /1", "Press + for the next", "+", "Park"),
    ("11 1 12.5 3//1", "Press + twice for the next", "++", "Park"),
    ("+1 3", "press + twice for the next", "++", "Park"),
    ("+", ". + goes to the next", "+", "No. 0007"),
    ("+1", ". + twice goes to the next", "++", "No. 0007"),
    ("+1", "Enter brings out this ticket.", " ", "No. 0001"),
    ("*", ". * goes back", "*", "Line 6"),
    ("*1", ". * twice goes back", "**", "Line 6"),
    ("*1 ", ". * goes back", "*", "Line 6"),
    ("*1 2", ". * twice goes back", "**", "Line 6"),
    ("*0 2", ". * twice goes back", "**", "Line 6"),
    ("*1 +", "Refused. Finish this correction with Enter, or drop it with *.", "*", "Line 6"),
    ("*1 2++", "drop it with * twice.", "**", "Line 6"),
    ("/4", ". − goes back", "-", "Line 6"),
    ("/6", ". − goes back", "-", "Line 6"),
  )
  tab = open_tab("/")
  key_in(tab, keys)
  expect message(tab).contains(hint)
  key_in(tab, presses)
  expect tab.is_visible(outcome)
}

test "a sheet offers Esc as the way back once − would erase" {
  tab = open_tab("/")
  key_in(tab, each("/31", "/41", "/63", "/631 .6"))
  expect message(tab).contains(" Esc ") and not message(tab).contains("−")
  key_in(tab, "x")
  expect tab.is_visible("Line 6")
}

test "the example's keys are offered only while she is following them" {
  (keys, is_offered) = each(("", true), ("11 1 12", true), ("11 4", false))
  tab = open_tab("/")
  key_in(tab, keys)
  expect message(tab).contains("Try 11 Enter") == is_offered
}

test "the pad and the menu show the presses that would work just then" {
  (keys, release, signs) = each(
    ("", "/1", "/ Menu; * Correct; + Park, next truck"),
    ("31", "//1", "/ Menu twice; * Correct twice; + Park, next truck twice"),
    ("31/", "/1", "/ Menu; * Correct twice; + Park, next truck twice"),
    ("31//", "1", "/ Menu; * Correct; + Park, next truck"),
  )
  tab = open_tab("/")
  key_in(tab, "11 1 12.5 {keys}")
  expect tab.texts(css(".pad-key")).filter(label => "/*+".has(label[0])).join("; ") == signs
  expect tab.texts(css(".commands button:first-child kbd")).join("") == release
  key_in(tab, release)
  expect tab.is_visible("Driver released 9:00 AM")
}
