import test_tabs { css, role, wait }
import ../player { open_party, watching_turn }

with test_tabs

test "the notebook begins with the heir's name and no traces" {
  tab = open_party()
  expect tab.has_text(css(".duty.bad_match"), "woos Farida")
  expect tab.has_text(css(".notebook"), "None yet.")
  expect Plot.all.map(plot => tab.count(css(".{plot.name} .pips i"))) == [6, 5, 4, 4]
}

test "the notebook lists the traces, newest first, and counts only those" {
  tab = watching_turn(6)
  expect tab.texts(css(".entry .clue-number")) == ["6", "5", "4", "3", "2", "1"]
  expect tab.texts(css(".entry b"))[..2]
    == ["That’s a cabbage, where the antique globe should be.", "Two teacups, stone cold."]
  expect tab.texts(css(".deduction")) == [
    "Left in the library at 9:20. Present: Augusta, Cosmo, Dolly and Ezra.",
    "Found in the library at 10:00, too late to date.",
    "Found in the library at 10:00, too late to date.",
    "Left on the terrace at 9:00. Present: Bertie and Farida.",
    "Left in the gallery at 8:40. Present: Cosmo.",
    "Left in the drawing room at 8:00. Present: Bertie and Farida.",
  ]

  // The snoop has really taken two steps by now.
  expect Plot.all.map(plot => tab.count(css(".{plot.name} .traced"))) == [2, 2, 1, 1]
}

test "the nook is marked once the love note has been found" {
  tab = watching_turn(3)
  expect tab.count(css(".love-note, .nook")) == 0
  tab.click("Turn the page")
  tab.click("Watch the Gallery")
  expect tab.texts(css(".love-note")) == ["With it, a love note: “Meet me in the library.”"]
  expect tab.count(css(".library .nook")) == 1 and tab.count(css(".nook")) == 1
}

test "the keyboard can find out what a duty's dots mean" {
  set_time_limit(120s)
  tab = watching_turn(1)
  tab.press_in("Notebook", "tab")
  tab.press("tab")
  wait(1s)
  expect tab.texts(role(:tooltip)) == ["You’ve traced 1 of 5 steps. There may have been more."]
}
