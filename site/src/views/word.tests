import test_tabs { BrowserTab, css }
import ../player { after_looks, begin_word, open_party, play, show }
import ../rules/tour { word }

with test_tabs

const berties_confession = "Bertie: Oh, very well, I moved the chair. It was love at first sight of the bank book. You show Bertie trace 1. Bertie owns up to being the fortune hunter."

fn has_had_no_word(tab: BrowserTab) -> Bool {
  tab.texts(css(".words-left")) == ["2 left"] and tab.count(css(".reply")) == 0
}

test "a word is offered only after a look, with a guest there and a trace to show, up to page 11" {
  set_time_limit(120s)
  tab = open_party()
  var pages = List<Int>()
  for turn in 0..12 {
    tab.press("n")
    expect not tab.is_visible("Have a word")
    tab.press("{turn % 6 + 1}")
    if tab.is_visible("Have a word") { pages.push(turn + 1) }
  }

  expect pages == [2, 3, 5, 6, 7, 8, 9, 10, 11]
}

test "no word is offered while rereading" {
  tab = after_looks("123")
  tab.click("8:20")
  expect not tab.is_visible("Have a word")
  tab.click("Back to 8:40")
  expect tab.is_visible("Have a word")
}

test "the choices are faces and notebook entries, with what a mistake would cost" {
  tab = after_looks("12345")
  tab.click("Have a word")
  expect tab.texts(css(".guests label")) == ["Bertie"]
  expect tab.texts(css("dialog .entry")) == tab.texts(css(".notebook .entry")).reversed()
  expect tab.texts(css("dialog .trace-number")) == ["1", "2"]
  expect tab.has_text(css(".stakes"), "your next look has to be at this same room")
  tab.click("Never mind")
  play(tab, "61")
  tab.click("Have a word")
  expect tab.texts(css(".guests label")) == ["Augusta", "Bertie", "Dolly"]
  expect tab.count(css(".guests .portrait")) == 3
  expect tab.texts(css("dialog .trace-number")) == ["1", "2", "3", "6"]
}

test "a confession is shown apart from the panels, which stay as they were, and can be reread" {
  tab = after_looks("12")
  panels = tab.texts(css(".frame"))
  show(tab, :bertie, 1)
  expect tab.texts(css(".reply")) == [berties_confession] and tab.texts(css(".frame")) == panels
  expect tab.count(css(".reply .portrait")) == 1 and not tab.is_visible("Have a word")
  tab.reload()
  tab.click("Turn the page")
  expect tab.count(css(".reply")) == 0
  tab.click("8:20")
  expect tab.texts(css(".reply")) == [berties_confession] and tab.texts(css(".frame")) == panels
}

test "no word is had if another tab plays on while it's being chosen" {
  first = after_looks("12")
  second = open_party()
  begin_word(first, :bertie, 1)
  play(second, "3")
  expect first.texts(css("dialog button")) == ["Back to the party"]
  expect first.is_visible("Another tab has played on, so this word wasn’t had.")
  first.press("enter")
  expect first.count(css("dialog")) == 0 and first.texts(css(".time")) == ["8:40"]
  expect has_had_no_word(first)
}

test "nor is it had if the other tab comes back to the same moment" {
  first = after_looks("12")
  second = open_party()
  begin_word(first, :bertie, 1)
  second.type("Suspect Ezra", "Snoop")
  second.type("Suspect Ezra", "Who knows?")
  expect first.texts(css("dialog button")) == ["Back to the party"] and has_had_no_word(first)
}

test "of two tabs that are both choosing, only the first to answer has its word" {
  first = after_looks("123")
  second = open_party()
  begin_word(first, :bertie, 1)
  show(second, :ezra, 1)
  first.click("Back to the party")
  expect first.texts(css(".upshot")) == ["You show Ezra trace 1. Ezra is offended."]
}

test "an offended guest protests in their own way" {
  (keys, had, protest) = each(
    (
      "12345",
      word(5, :bertie, 2),
      "Bertie: I say, steady on! A chap has feelings, what? Somewhere.",
    ),
    ("121", word(3, :dolly, 1), "Dolly: Me? Darling, I have never had such a beastly review!"),
  )

  expect after_looks(keys, words: [had]).texts(css(".speech")) == [protest]
}
