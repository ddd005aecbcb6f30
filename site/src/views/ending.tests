import test_tabs { css, open_tab }
import ../player { at_midnight, open_party, watching_turn }

with test_tabs

test "the verdict gives each plot's outcome" {
  tab = at_midnight()
  expect tab.count(css(".earned")) == 3 and tab.is_visible("Very Nearly Respectable")
  expect tab.texts(css(".grade")) == ["Failed", "Done", "Done", "Done"]
  expect tab.texts(css(".steps"))
    == ["5 of 6 steps taken", "3 of 5 steps taken", "3 of 4 steps taken", "2 of 4 steps taken"]
  expect tab.texts(css(".story")) == [
    "Augusta and Dolly leave in separate cars, with everything still to say.",
    "Farida’s fortune is safe. Bertie has to borrow the train fare home.",
    "Cosmo goes home with half a story and a splinter.",
    "Ezra loses heart, and leaves the sack in the cloakroom.",
  ]
}

test "guesses are marked, including one that's changed at the last moment" {
  tab = watching_turn(11)
  tab.type("Suspect Dolly", "Sweetheart")
  tab.type("Suspect Bertie", "Magpie")
  tab.type("Suspect Ezra", "Snoop")
  tab.click("Let midnight strike")
  tab.type(css("dialog [aria-label='Suspect Ezra']"), "Magpie")
  tab.click("Reveal everything")
  expect tab.texts(css(".tally"))
    == ["You saw through 2 of 5 guests, and traced 9 of 13 secret steps."]
  expect tab.texts(css(".guess"))
    == ["You didn’t guess", "You knew it!", "You said magpie", "You didn’t guess", "You knew it!"]
}

test "clearing the nook and looking away gets the sweethearts engaged, as the narrator says" {
  tab = open_party()
  for turn in 0..12 {
    tab.click(if turn % 2 == 0 { "Watch the Library" } else { "Watch the Terrace" })
    tab.click(if turn < 11 { "Turn the page" } else { "Let midnight strike" })
  }

  tab.click("Reveal everything")
  expect tab.is_visible("Augusta and Dolly are engaged! You saw nothing, beautifully.")
  expect tab.count(css(".secret.love_match")) == 6
}

test "a chaperone who stays out on the terrace loses to the hunter and the magpie" {
  tab = open_tab("/?party=73")
  for key in "2n3n5n6n6n6n6n6n6n6n6n6".chars { tab.press("{key}") }
  tab.click("Let midnight strike")
  tab.click("Reveal everything")
  expect tab.count(css(".earned")) == 1 and tab.is_visible("You Meant Well")
  expect tab.count(css(".secret.bad_match")) == 5 and tab.count(css(".secret.swapping")) == 4
  expect tab.is_visible("Dolly is to marry Cosmo, who is already pricing the furniture.")
  expect tab.is_visible("Farida clanks off into the night, leaving you the groceries.")
}

test "the verdict fits a sheet of letter paper on its side" {
  set_time_limit(120s)
  tab = at_midnight()
  tab.set_printing(true)
  tab.resize(979, 739)
  expect tab.bounding_box(css(".verdict")).height <= 739.0
}
