import test_tabs { css }
import ../player { after_looks, at_midnight, play, reveal_everything, show }
import ../rules/tour { word }

with test_tabs

test "the verdict gives each plot's outcome" {
  tab = at_midnight()
  expect tab.count(css(".earned")) == 3 and tab.is_visible("Very Nearly Respectable")
  expect tab.texts(css(".grade")) == ["Failed", "Done", "Done", "Done"]
  expect tab.texts(css(".steps"))
    == ["5 of 6 steps taken", "3 of 5 steps taken", "3 of 4 steps taken", "2 of 4 steps taken"]
  expect tab.texts(css(".story")) == [
    "Augusta and Dolly leave in separate cars, with everything still to say.",
    "Farida’s fortune is safe. Bertie has to borrow the train fare home.",
    "Cosmo goes home with half a story and a splinter.",
    "Ezra loses heart, and leaves the sack in the cloakroom.",
  ]
}

test "guesses are marked, including one that's changed at the last moment" {
  tab = after_looks("123456123456")
  tab.type("Suspect Dolly", "Sweetheart")
  tab.type("Suspect Bertie", "Magpie")
  tab.type("Suspect Ezra", "Snoop")
  tab.click("Let midnight strike")
  tab.type(css("dialog [aria-label='Suspect Ezra']"), "Magpie")
  tab.click("Reveal everything")
  expect tab.texts(css(".tally"))
    == ["You saw through 2 of 5 guests, and traced 9 of 13 secret steps."]
  expect tab.texts(css(".guess"))
    == ["You didn’t guess", "You knew it!", "You said magpie", "You didn’t guess", "You knew it!"]
}

test "clearing the nook and looking away gets the sweethearts engaged, as the narrator says" {
  tab = at_midnight("161616161616")
  expect tab.is_visible("Augusta and Dolly are engaged! You saw nothing, beautifully.")
  expect tab.count(css(".step.love_match")) == 6
}

test "a chaperone who stays out on the terrace loses to the hunter and the magpie" {
  tab = at_midnight("235666666666", party: 73)
  expect tab.count(css(".earned")) == 1 and tab.is_visible("You Meant Well")
  expect tab.count(css(".step.bad_match")) == 5 and tab.count(css(".step.swapping")) == 4
  expect tab.is_visible("Dolly is to marry Cosmo, who is already pricing the furniture.")
  expect tab.is_visible("Farida clanks off into the night, leaving you the groceries.")
}

test "a guest who owns up counts as seen through, and another try has both words again" {
  set_time_limit(120s)
  tab = after_looks("12")
  tab.type("Suspect Bertie", "Magpie")
  show(tab, :bertie, 1)
  play(tab, "3456123456")
  tab.click("Let midnight strike")
  expect tab.count(css("dialog select")) == 4 and tab.count(css("dialog .token.hunter")) == 1
  tab.click("Reveal everything")
  expect tab.has_text(css(".tally"), "You saw through 1 of 5 guests")
  expect tab.texts(css(".guess"))[2] == "You knew it!"
  expect tab.texts(css(".steps"))
    == ["5 of 6 steps taken", "1 of 5 steps taken", "3 of 4 steps taken", "3 of 4 steps taken"]
  tab.click("Try this one again")
  tab.click("Start again")
  expect tab.texts(css(".words-left")) == ["2 left"] and tab.value("Suspect Bertie") == "undecided"
}

test "each plot that was found out has its own ending, and the others have their usual ones" {
  set_time_limit(120s)
  tab = at_midnight("121564341524", words: [word(2, :bertie, 1), word(7, :cosmo, 3)])
  expect tab.count(css(".earned")) == 4
  expect tab.texts(css(".story")) == [
    "Augusta and Dolly are engaged! You saw nothing, beautifully.",
    "Your word came in time. Bertie puts the chair back, and is thinking of getting a job.",
    "Your word came in time. Cosmo tears up the story, and offers to tidy the drawers.",
    "Ezra loses heart, and leaves the sack in the cloakroom.",
  ]
}

test "the ending says whether a word came in time" {
  set_time_limit(120s)
  (page, stars, story) = each(
    (9, 1, "Your word came too late. Ezra is very sorry, but the sack has already gone by taxi."),
    (4, 2, "Your word came in time. Ezra turns out the sack, and asks to have the groceries back."),
  )

  tab = at_midnight("233163361123", words: [word(page, :ezra, 1)])
  expect tab.count(css(".earned")) == stars and tab.texts(css(".story"))[3] == story
}

test "two words that come too late earn no stars" {
  set_time_limit(120s)
  tab = after_looks("5111111145", words: [word(10, :cosmo, 2)])
  expect tab.texts(css(".speech"))
    == ["Cosmo: All right, I opened the drawer. I only wanted one tiny scandal!"]
  play(tab, "3")
  show(tab, :bertie, 3)
  play(tab, "1")
  reveal_everything(tab)
  expect tab.count(css(".earned")) == 0 and tab.is_visible("The Scandal of the Season")
  expect tab.texts(css(".story"))[1..3] == [
    "Your word came too late. Bertie is very sorry, and is marrying Farida in June.",
    "Your word came too late. Cosmo is very sorry, as you can read in the morning papers.",
  ]
}

test "four stars make the perfect chaperone" {
  tab = at_midnight("635143122253", party: 50)
  expect tab.count(css(".earned")) == 4 and tab.is_visible("The Perfect Chaperone")
}

test "a snoop who isn't thwarted sells the story" {
  expect at_midnight("155242232323", party: 205).texts(css(".story"))[2]
    == "Augusta has sold the family’s secrets to the morning papers."
}
