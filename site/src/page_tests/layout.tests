// What's in view, on screens of several sizes.
import json
import test_tabs { css, open_tab }
import ./helpers { SilentSpeaker, key_in }
import ../rules/examples { example_tickets }
import ../rules/lines { Weighing }
import ../sound { Speaker }

with test_tabs, Speaker = SilentSpeaker {}

test "the newest line of a long ticket is in view, until she picks another to correct" {
  var long = copy example_tickets(Clock.now())[7]
  for _ in 0..54 {
    long.add(Weighing { tub: 31, material: :cans, gross: 50, tare: 45 })
  }

  tab = open_tab("/")
  tab.store_file("tickets/8", json.encode(long).bytes)
  tab.reload()
  key_in(tab, "31 3 .5 ")
  (table, newest) = (tab.bounding_box(css(".lines")), tab.bounding_box(css("#line-60-0")))
  expect table.y < newest.y and newest.y + newest.height <= table.y + table.height + 1.0
  key_in(tab, "*2")
  expect table.y < tab.bounding_box(css("#line-2-0")).y < table.y + table.height
}

test "every sheet fits across a phone" {
  tab = open_tab("/")
  tab.resize(390, 800)
  for keys in ["+4 ", "/2", "/3", "/5", "+ "] {
    key_in(tab, keys)
    expect not tab.overflows_horizontally(css("html"))
    expect tab.bounding_box(css(".paper")).width <= 390.0
  }
}

test "what a line counts for fits across a phone" {
  tab = open_tab("/")
  tab.resize(390, 800)
  key_in(tab, "11 1 15.65 ")
  expect not tab.overflows_horizontally(css(".lines"))
}

test "a small laptop shows the tubs under the menu, and all of the blue card" {
  tab = open_tab("/")
  tab.resize(1366, 650)
  key_in(tab, "/0")
  for (outer, inner) in [(css("aside"), css(".tubs")), (css(".blue"), css(".blue > :last-child"))] {
    (frame, last) = (tab.bounding_box(outer), tab.bounding_box(inner))
    expect last.y + last.height <= frame.y + frame.height
  }
}

test "each figure is under its heading" {
  tab = open_tab("/")
  expect tab.bounding_boxes(css(".lines th")).map(box => box.x)
    == tab.bounding_boxes(css("#line-1-0 td")).map(box => box.x)
}
