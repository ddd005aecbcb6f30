// The page as a whole. Each of its parts has its own tests beside it.
import test_tabs { css, open_tab }
import ./player { after_looks, at_midnight, narrator, press_each, show }

with test_tabs

test "the README's first evening goes as it says" {
  tab = open_tab("/")
  expect tab.is_visible("Party No. 1") and narrator(tab).contains("Farida’s fortune")
  tab.press("1")
  expect narrator(tab) == "Augusta, Cosmo, Dolly and Ezra behave perfectly. You find no new traces."
  press_each(tab, "n2")
  expect narrator(tab).starts_with(
    "Bertie is the picture of innocence. But look! A chair, dragged out for a private word."
  )

  expect tab.texts(css(".deduction"))
    == ["Left in the drawing room at 8:00. Present: Bertie and Farida."]
  show(tab, :bertie, 1)
  expect tab.texts(css(".speech"))
    == ["Bertie: Oh, very well, I moved the chair. It was love at first sight of the bank book."]
}

test "the game and its ending fit a phone" {
  set_time_limit(120s)
  tab = if each(false, true) { at_midnight() } else { after_looks("1234561") }
  tab.resize(360, 740)
  expect not tab.overflows_horizontally(css("html"))
}

test "clicking at random breaks nothing" {
  set_time_limit(120s)
  after_looks(each("1", "12345612345")).run_random_steps(60)
}
