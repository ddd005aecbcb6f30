import test_tabs { css }
import ../onlooker { delay_lesson }
import ../player { open_party }

with test_tabs

test "the help says that a look only delays a plot" {
  tab = open_party()
  tab.click("How to play")
  expect tab.texts(css("dialog p")).has(delay_lesson)
}

test "the help says how to follow a trace, and that a cold one can't be followed" {
  tab = open_party()
  tab.click("How to play")
  for rule in [
    "reread the page on which it was left",
    "can’t follow a trace that was found too late",
  ] {
    expect tab.has_text(css("dialog"), rule)
  }
}

test "the help gives the rules of a word" {
  tab = open_party()
  tab.click("How to play")
  for rule in ["two words an evening", "takes no more steps", "has to be at the same room"] {
    expect tab.has_text(css("dialog"), rule)
  }
}

test "whatever the help says of lying low is borne out in play" {
  tab = open_party()
  tab.click("How to play")
  passages = tab.texts(css("dialog p")).filter(passage => passage.contains(" low"))
  expect passages.size == 2
  for passage in passages { onlooker.expect_true_of_lying_low(passage) }
}

test "the help lists the seven keys, on a phone too" {
  set_time_limit(120s)
  (width, height) = each((360, 740), (1280, 900))
  tab = open_party()
  tab.resize(width, height)
  tab.click("How to play")
  expect tab.texts(css(".keys > div")) == [
    "Watch the Library 1",
    "Watch the Drawing Room 2",
    "Watch the Music Room 3",
    "Watch the Conservatory 4",
    "Watch the Gallery 5",
    "Watch the Terrace 6",
    "Turn the page N",
  ]

  expect tab.bounding_boxes(css(".keys > div")).count(row => row.height > 0.0) == 7
}
