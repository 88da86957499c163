import test_tabs { BrowserTab, css, open_tab }
import ../rules/modes { Tone }
import ../sound { Speaker }

pub data SilentSpeaker {}

pub SilentSpeaker is Speaker {
  fn play(self, _tone: Tone) {}
}

// Presses each key in turn. A space stands for Enter, and an x for Escape.
pub fn key_in(tab: BrowserTab, keys: Str) {
  for key in keys.chars {
    tab.press(match key {
      ' ' => "enter"
      'x' => "escape"
      else => "{key}"
    })
  }
}

// A fresh page, with a new ticket out for a sample of 60 kg.
pub fn on_ticket_9() -> BrowserTab {
  tab = open_tab("/")
  key_in(tab, "+ 1 1 60 ")
  tab
}

pub fn hold(tab: BrowserTab, key: Str, repeats: Int) {
  tab.key_down(key)
  for _ in 0..repeats { tab.key_repeat(key) }
  tab.key_up(key)
}

pub fn boxes(tab: BrowserTab) -> List<Text> { tab.texts(css("[role=textbox]")) }

// The label of the box that has the cursor.
pub fn cursor(tab: BrowserTab) -> Text { tab.name_of(css(".has-cursor [role=textbox]")) }

pub fn message(tab: BrowserTab) -> Text { tab.texts(css(".message")).join("") }

pub fn lines(tab: BrowserTab) -> List<Text> { tab.texts(css(".lines tbody tr")) }

pub fn range(tab: BrowserTab) -> Text { tab.texts(css("main .range b")).join(" to ") }

pub fn stamp(tab: BrowserTab) -> Text { tab.texts(css("main .stamp strong")).join("") }

// The gauge's three grades, with the ticket's limits.
pub fn bands(tab: BrowserTab) -> List<Text> { tab.texts(css(".bands span:first-child")) }

// Clean, contaminants, any loss, unsorted and the sample.
pub fn balance(tab: BrowserTab) -> Text { tab.texts(css("main .balance dd")).join(", ") }

// Each of the heading's figures, after its label.
pub fn particulars(tab: BrowserTab) -> List<Text> { tab.texts(css("main .particulars div")) }

// Each amendment, with the part that's struck through in brackets, as in "[Accept] withdrawn".
pub fn amendments(tab: BrowserTab) -> List<Text> {
  (items, struck) = (tab.texts(css("main .amendments li")), tab.texts(css("main .amendments del")))
  expect struck.size == items.size and tab.is_visible(css(".amendments")) != items.is_empty()
  List.filled_by(items.size, at => items[at].replace(struck[at], "[{struck[at]}]"))
}
