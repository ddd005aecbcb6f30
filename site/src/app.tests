import test_tabs { css }
import ./player { after_looks, at_midnight, open_party }

with test_tabs

test "a whole evening can be played by keys, and extra presses do nothing" {
  tab = open_party()
  for turn in 0..12 {
    for key in ["{turn % 6 + 1}", "6", "n", "n"] { tab.press(key) }
  }

  expect tab.count(css(".entry")) == 9
  expect tab.is_focused("Let midnight strike")
}

test "keys don't play behind the help, or while an earlier page is showing" {
  tab = after_looks("1")
  tab.click("Turn the page")
  tab.click("How to play")
  tab.press("3")
  tab.click("Back to the party")
  tab.click("8:00")
  tab.press("3")
  tab.click("Back to 8:20")
  expect tab.count(css(".watch")) == 6
}

test "keys still work just after a suspicion is noted" {
  tab = open_party()
  tab.type("Suspect Ezra", "Snoop")
  tab.press("3")
  expect tab.attribute(css(".music_room"), "data-light") == "watched"
}

test "the game and its ending fit a phone" {
  set_time_limit(120s)
  tab = if each(false, true) { at_midnight() } else { after_looks("1234561") }
  tab.resize(360, 740)
  expect not tab.overflows_horizontally(css("html"))
}

test "clicking at random breaks nothing" {
  set_time_limit(120s)
  after_looks(each("1", "12345612345")).run_random_steps(60)
}
