// What outlasts a reload, including what earlier versions of the page saved.
import test_tabs { css, open_tab }
import ./helpers {
  SilentSpeaker, amendments, balance, boxes, key_in, lines, message, particulars, stamp,
}
import ../sound { Speaker }

with test_tabs, Speaker = SilentSpeaker {}

test "a reload keeps the tickets, and what was half typed on each" {
  tab = open_tab("/")
  key_in(tab, "11 1 12.5 22 6+++*2   5.")
  tab.reload()
  expect tab.is_visible("No. 0007") and boxes(tab) == ["23", "6", "5."]
  key_in(tab, "**++")
  expect stamp(tab) == "Accept" and boxes(tab) == ["22", "6", ""]
}

test "new limits are saved on a parked ticket too" {
  tab = open_tab("/")
  key_in(tab, "/55 11 ")
  tab.reload()
  key_in(tab, "+7 ")
  expect stamp(tab) == "Reject"
}

test "her settings outlast each other's changes, in any order, and a reload" {
  changes: List<Text> = ["/631 .6 ", "/58 16 ", "/7", "/8 ", "/02.5 "]
  first = each(0..changes.size)
  tab = open_tab("/")
  key_in(tab, changes[first..].join("") + changes[..first].join(""))
  tab.reload()
  key_in(tab, "/7")
  expect message(tab) == "Sound is on." and tab.count(css(".commands button")) == 9
  key_in(tab, "/5")
  expect boxes(tab) == ["8.0", "16.0"] and tab.texts(css(".tub-list div")).has("Tub 31 0.60 kg")
  expect tab.texts(css(".allowance dd")) == ["up to 2.5% of the sample"]
}

test "a ticket and settings that were saved before there was an allowance get 1.0%" {
  limits = `"limits":{"accept":80,"downgrade":160}`
  ticket = `{"number":9,"opened":"2026-03-01T08:00:00Z",`
    + limits
    + `,"heading":{"route":1,"truck":1,"sample":5000},`
    + `"lines":[{"current":{"tub":21,"material":"film","gross":1040,"tare":140},"struck":[]}],`
    + `"release":{"grade":"reject","at":"2026-03-01T08:10:00Z"}}`
  tab = open_tab("/")
  tab.store_file("tickets/9", ticket.bytes)
  tab.store(:unsent, "setup", "\{{limits}}")
  tab.reload()
  key_in(tab, "/0")
  expect boxes(tab) == ["1.0"] and tab.texts(css(".limits dd")).first() == "up to 8.0%"
  key_in(tab, "3 +9 ")
  expect particulars(tab).has("Allowance 1.0% 0.50 kg")
  expect balance(tab) == "0.00 kg, 9.00 kg, 41.00 kg, 50.00 kg" and stamp(tab) == "Reject"
}

test "a waiting ticket that was saved under an older allowance keeps it until /0 is next used" {
  ticket = `{"number":9,"opened":"2026-03-01T08:00:00Z","limits":{"accept":100,"downgrade":200},`
    + `"allowance":15,"heading":{"route":1,"truck":1,"sample":5000}}`
  tab = open_tab("/")
  tab.store_file("tickets/9", ticket.bytes)
  tab.reload()
  key_in(tab, "+9 ")
  expect particulars(tab).has("Allowance 1.5% 0.75 kg") and amendments(tab).is_empty()
  key_in(tab, "/0 ")
  expect message(tab) == "The allowance is 1.0%, and 1 ticket changed."
  expect amendments(tab) == ["[Allowance 1.5%]"]
}

test "a half-typed line that an earlier version of the page saved can be finished" {
  tab = open_tab("/")
  fields = ["21", "4", "2"].map(text => `{"text":"` + text + `","is_prefilled":false}`).join(",")
  tab.store(
    :tab,
    "desk",
    `{"current":7,"mode":"weighing","form":{"at":2,"fields":[` + fields + `]}}`,
  )
  tab.reload()
  key_in(tab, ".5 ")
  expect lines(tab).last() == "4 21 Film, bags 2.50 1.40 1.10"
}
