import test_tabs { css }
import ../player { after_looks, open_party, play, show }

with test_tabs

test "the notebook begins with the heir's name and no traces" {
  tab = open_party()
  expect tab.has_text(css(".duty.bad_match"), "woos Farida")
  expect tab.has_text(css(".notebook"), "None yet.")
  expect Plot.all.map(plot => tab.count(css(".{plot.name} .pips i"))) == [6, 5, 4, 4]
}

test "the notebook lists the traces, newest first, and counts only those" {
  tab = after_looks("1234561")
  expect tab.texts(css(".entry .trace-number")) == ["6", "5", "4", "3", "2", "1"]
  expect tab.texts(css(".entry b"))[..2]
    == ["That’s a cabbage, where the antique globe should be.", "Two teacups, stone cold."]
  expect tab.texts(css(".deduction")) == [
    "Left in the library at 9:20. Present: Augusta, Cosmo, Dolly and Ezra.",
    "Found in the library at 10:00, too late to date.",
    "Found in the library at 10:00, too late to date.",
    "Left on the terrace at 9:00. Present: Bertie and Farida.",
    "Left in the gallery at 8:40. Present: Cosmo.",
    "Left in the drawing room at 8:00. Present: Bertie and Farida.",
  ]

  // The snoop has really taken two steps by now.
  expect Plot.all.map(plot => tab.count(css(".{plot.name} .traced"))) == [2, 2, 1, 1]
}

test "the nook is marked once the love note has been found" {
  tab = after_looks("1234")
  expect tab.count(css(".love-note, .nook")) == 0
  tab.click("Turn the page")
  tab.click("Watch the Gallery")
  expect tab.texts(css(".love-note")) == ["With it, a love note: “Meet me in the library.”"]
  expect tab.count(css(".library .nook")) == 1 and tab.count(css(".nook")) == 1
}

test "the notebook counts and records the words, and marks only a plot that's found out" {
  tab = after_looks("123")
  expect tab.texts(css(".words-left")) == ["2 left"] and tab.count(css(".word-had")) == 0
  show(tab, :ezra, 1)
  expect tab.texts(css(".words-left")) == ["1 left"] and tab.count(css(".found-out")) == 0
  play(tab, "35")
  show(tab, :bertie, 1)
  expect tab.texts(css(".words-left")) == ["0 left"]
  expect tab.texts(css(".word-had")) == [
    "8:40 You show Ezra trace 1. Ezra is offended.",
    "9:20 You show Bertie trace 1. Bertie owns up to being the fortune hunter.",
  ]

  expect tab.texts(css(".bad_match .found-out")) == ["Bertie is found out."]
  expect tab.count(css(".found-out")) == 1
}

test "a word that comes too late looks the same as one that comes in time" {
  set_time_limit(120s)
  tab = after_looks(each("2331", "233163361"))
  show(tab, :ezra, 1)
  expect tab.texts(css(".reply")) == [
    "Ezra: Yes, I took it. But it was so shiny, and I did leave something in its place! You show Ezra trace 1. Ezra owns up to being the magpie.",
  ]

  expect tab.name_of(css(".swapping .pips")) == "1 of 4 steps traced"
  expect tab.texts(css(".found-out")) == ["Ezra is found out."]
}
