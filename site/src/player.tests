// Steps for the page tests. They play the evening that rules/tour.tests sets out.
import test_tabs { BrowserTab, css, open_tab }
import ./rules/house { Room }

pub fn open_party() -> BrowserTab { open_tab("/") }

// Plays up to a turn, and stops while its room is being watched.
pub fn watching_turn(last: Int) -> BrowserTab {
  tab = open_party()
  for turn in 0..=last {
    if turn > 0 { tab.click("Turn the page") }
    tab.click("Watch the {Room.all[turn % 6].title}")
  }

  tab
}

pub fn at_midnight() -> BrowserTab {
  tab = watching_turn(11)
  tab.click("Let midnight strike")
  tab.click("Reveal everything")
  tab
}

// The names in each of the six panels.
pub fn whereabouts(tab: BrowserTab) -> List<Text> {
  Room.all.map(room => tab.texts(css(".live .{room.name} .name-tag")).join(" "))
}
