// The slip that the driver takes away.
import test_tabs { css, open_tab }
import ./helpers { SilentSpeaker, balance, boxes, key_in }
import ../sound { Speaker }

with test_tabs, Speaker = SilentSpeaker {}

test "the slip names the three heaviest contaminants, adding up tubs and leaving out what's struck" {
  tab = open_tab("/")
  key_in(tab, "32 5 1.5 32 8 .6 32 7 2.5 32 6 4.5 * 0 11 1 6.3 /2")
  expect tab.texts(css("main .worst li")) == [
    "Food waste 2.35 kg 4.0% of the sample",
    "Diapers 2.00 kg 3.4% of the sample",
    "Film, bags 1.90 kg 3.2% of the sample",
  ]
  expect tab.texts(css("main .grounds")) == [
    "The sample's contamination is over 10.0% and no more than 20.0%, whatever is in the unsorted "
      + "5.65 kg. The ticket has 1 corrected line.",
  ]
}

test "a slip that's asked for too early says that it's no result" {
  tab = open_tab("/")
  key_in(tab, "+ 5 300 40 /2")
  expect tab.has_text(css("main .grounds"), "This isn't a result.")
  expect tab.has_text(css("main .worst"), "None were found.")
}

test "a digit that's typed at the slip lands on the ticket" {
  tab = open_tab("/")
  key_in(tab, "2//21")
  expect boxes(tab) == ["21", "", ""]
}

test "the slip is all that goes on paper" {
  tab = open_tab("/")
  key_in(tab, "+6 /2 ")
  expect tab.is_visible(css(".keypad")) and not tab.is_visible(css(".printout"))
  tab.set_printing(true)
  expect tab.texts(css(".stamp strong")) == ["Reject"] and tab.texts(css(".serial")) == ["No. 0006"]
  expect not tab.is_visible(css(".keypad")) and not tab.is_visible(css(".entry"))
}

test "the slip gives the limit that the load was judged by" {
  (keys, reason) = each(
    ("11 1 15.05 ", "no more than 10.0%, with all of it sorted"),
    ("+6 ", "over 20.0%, whatever is in the unsorted 12.10 kg"),
  )
  tab = open_tab("/")
  key_in(tab, "{keys}/2")
  expect tab.texts(css("main .grounds")) == ["The sample's contamination is {reason}."]
}

test "the slip has the ticket's totals, and says so if it's void" {
  tab = open_tab("/")
  key_in(tab, "11 1 12.5 *0 0 /2")
  expect tab.texts(css("main .grounds")) == ["This ticket is void."]
  expect balance(tab) == "54.20 kg, 3.25 kg, 2.55 kg, 60.00 kg"
}
