// Steps for the page tests. They play the evening that rules/tour.tests sets out.
import test_tabs { BrowserTab, css, open_tab }
import ./rules/house { Room }
import ./rules/party { Guest }
import ./rules/words { Word }

pub fn open_party() -> BrowserTab { open_tab("/") }

// Plays up to a turn, and stops while its room is being watched.
pub fn watching_turn(last: Int) -> BrowserTab {
  tab = open_party()
  for turn in 0..=last {
    if turn > 0 { tab.click("Turn the page") }
    tab.click("Watch the {Room.all[turn % 6].title}")
  }

  tab
}

pub fn at_midnight() -> BrowserTab {
  tab = watching_turn(11)
  reveal_everything(tab)
  tab
}

// The names in each of the six panels.
pub fn whereabouts(tab: BrowserTab) -> List<Text> {
  Room.all.map(room => tab.texts(css(".live .{room.name} .name-tag")).join(" "))
}

// Whether a panel is wholly on the screen, and clear of the narrator.
pub fn is_in_full_view(tab: BrowserTab, selector: Str, height: Int) -> Bool {
  panel = tab.bounding_box(css(selector))
  narrator = tab.bounding_box(css(".narrator"))

  // A browser scrolls by whole pixels.
  panel.y > -1.0 and panel.y + panel.height <= min(narrator.y, F64(height))
}

// Makes these looks, which are given as the keys 1 to 6, and stops while the last is being watched.
pub fn play(tab: BrowserTab, keys: Str) {
  for key in keys.bytes {
    if tab.is_visible("Turn the page") { tab.click("Turn the page") }
    tab.click("Watch the {Room.all[key - '1'].title}")
  }
}

pub fn after_looks(keys: Str) -> BrowserTab {
  tab = open_party()
  play(tab, keys)
  tab
}

// A trace's entry in the notebook, if it can be pressed.
pub fn entry(trace: Int) -> Text { css(".notebook button:has([aria-label='Trace {trace}'])") }

pub fn begin_word(tab: BrowserTab, guest: Guest, trace: Int) {
  tab.click("Have a word")
  tab.click(css("[name=guest][value={guest.name}]"))
  tab.click(css("[name=trace][value='{trace}']"))
}

pub fn show(tab: BrowserTab, guest: Guest, trace: Int) {
  begin_word(tab, guest, trace)
  tab.click("Show the trace")
}

// The last look has to have been made.
pub fn reveal_everything(tab: BrowserTab) {
  tab.click("Let midnight strike")
  tab.click("Reveal everything")
}

// Plays a whole evening, and has each word on its page.
pub fn at_the_end_of(keys: Str, words: [Word]) -> BrowserTab {
  tab = open_party()
  for turn in 0..12 {
    play(tab, keys[turn..turn + 1])
    for word in words {
      if word.turn == turn { show(tab, word.guest, word.trace) }
    }
  }

  reveal_everything(tab)
  tab
}
