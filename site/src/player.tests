// What a player does and sees, for the page tests.
//
// Looks are given as the keys 1 to 6, so "12" is the library and then the drawing room. Pages count
// from 1, as in the comic. The party is No. 1, which rules/tour.tests sets out, unless another is
// named.
import json
import test_tabs { BoundingBox, BrowserTab, css, open_blank_tab, open_tab }
import ./rules/evening { Evening }
import ./rules/house { Room }
import ./rules/party { Guest }
import ./rules/tour
import ./rules/words { Word }

pub fn open_party(party: Int = 1) -> BrowserTab { open_tab("/?party={party}") }

// A phone has a touch screen, on which buttons are taller.
pub fn open_phone(width: Int, height: Int, party: Int = 1) -> BrowserTab {
  tab = open_blank_tab()
  tab.add_touch_screen()
  tab.set_reduced_motion(true)
  tab.resize(width, height)
  tab.visit("/?party={party}")
  tab
}

// Plays an evening by clicks, with each word on its page, and stops before the last page is turned.
pub fn after_looks(keys: Str, party: Int = 1, words: [Word] = []) -> BrowserTab {
  tab = open_party(party)
  for turn in 0..keys.size {
    play(tab, keys[turn..turn + 1])
    for word in words {
      if word.turn == turn { show(tab, word.guest, word.trace) }
    }
  }

  tab
}

// Plays all twelve looks, and goes on to the verdict and the final comic.
pub fn at_midnight(keys: Str = tour.keys, party: Int = 1, words: [Word] = []) -> BrowserTab {
  tab = after_looks(keys, party: party, words: words)
  reveal_everything(tab)
  tab
}

// Opens an evening from a save, just after its latest look. That's much quicker than playing it.
pub fn resume(played: Evening) -> BrowserTab {
  tab = open_party()
  choices = "\"watches\":{json.encode(played.watches())},\"words\":{json.encode(played.words())}"
  tab.store(
    :local,
    "session",
    "\{\"number\":{played.party.number},{choices},\"phase\":\"watching\"}",
  )
  tab.reload()
  tab
}

// Makes more looks, and turns the page before each if need be.
pub fn play(tab: BrowserTab, keys: Str) {
  for room in tour.rooms(keys) {
    if tab.is_visible("Turn the page") { tab.click("Turn the page") }
    tab.click("Watch the {room.title}")
  }
}

// Presses each key in turn. This is for a test in which it matters that the keyboard is used.
pub fn press_each(tab: BrowserTab, keys: Str) {
  for key in keys.chars {
    tab.press(if key == ' ' { "space" } else { "{key}" })
  }
}

pub fn begin_word(tab: BrowserTab, guest: Guest, trace_number: Int) {
  tab.click("Have a word")
  tab.click(css("[name=guest][value={guest.name}]"))
  tab.click(css("[name=trace][value='{trace_number}']"))
}

pub fn show(tab: BrowserTab, guest: Guest, trace_number: Int) {
  begin_word(tab, guest, trace_number)
  tab.click("Show the trace")
}

// The last look has to have been made.
pub fn reveal_everything(tab: BrowserTab) {
  tab.click("Let midnight strike")
  tab.click("Reveal everything")
}

// A trace's entry in the notebook, if it can be pressed.
pub fn entry(trace_number: Int) -> Text {
  css(".notebook button:has([aria-label='Trace {trace_number}'])")
}

// What the narrator is saying.
pub fn narrator(tab: BrowserTab) -> Text { tab.texts(css(".narrator p")).join(" ") }

// The names in each of the six panels.
pub fn whereabouts(tab: BrowserTab) -> List<Text> {
  Room.all.map(room => tab.texts(css(".live .{room.name} .name-tag")).join(" "))
}

// Whether a panel is wholly on the screen, and clear of the narrator.
pub fn is_in_full_view(tab: BrowserTab, selector: Str, height: Int) -> Bool {
  panel = tab.bounding_box(css(selector))
  narrator = tab.bounding_box(css(".narrator"))

  // A browser scrolls by whole pixels.
  panel.y > -1.0 and panel.y + panel.height <= min(narrator.y, F64(height))
}

pub fn is_inside(inner: BoundingBox, outer: BoundingBox) -> Bool {
  inner.x >= outer.x
    and inner.y >= outer.y
    and inner.x + inner.width <= outer.x + outer.width
    and inner.y + inner.height <= outer.y + outer.height
}

pub fn is_on_screen(tab: BrowserTab, target: Str, width: Int, height: Int) -> Bool {
  screen = BoundingBox { x: 0.0, y: 0.0, width: F64(width), height: F64(height) }
  is_inside(tab.bounding_box(target), screen)
}
