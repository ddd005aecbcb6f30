// Turning back from a trace in the notebook to where it was left.
import test_tabs { BrowserTab, css }
import ./player { after_looks, entry, open_party, whereabouts }

with test_tabs

fn page(tab: BrowserTab) -> Text { tab.texts(css(".time, [aria-selected=true]")).join(" ") }

fn narrator(tab: BrowserTab) -> Text { tab.texts(css(".narrator p")).join(" ") }

test "a trace turns back to the page where it was left, and spends nothing" {
  tab = after_looks("123456")
  save = tab.stored(:local, "session")
  tab.click(entry(2))
  expect page(tab) == "8:40 8:40" and whereabouts(tab)[4] == "Cosmo"
  expect tab.attribute(css(".music_room"), "data-light") == "watched"
  expect narrator(tab) == "Trace 2 was left in the gallery at 8:40."
  tab.click(entry(3))
  expect page(tab) == "9:00 9:00" and narrator(tab) == "Trace 3 was left on the terrace at 9:00."
  tab.click("Back to 9:40")
  expect page(tab) == "9:40 9:40" and tab.is_visible("Have a word")
  expect tab.stored(:local, "session") == save
}

test "a cold trace can't be followed, since that would date it" {
  tab = after_looks("1234561")
  expect tab.texts(css(".notebook button .clue-number")) == ["6", "3", "2", "1"]
  screen = tab.screen()
  tab.click(css(".notebook [aria-label='Trace {each(4, 5)}']"))
  expect tab.screen() == screen
}

test "a trace can be followed by keys alone, and then no key plays on" {
  set_time_limit(120s)
  tab = open_party()
  for key in "1n2".chars { tab.press("{key}") }
  save = tab.stored(:local, "session")

  // Tab passes five suspicions, the notebook and its four duties.
  for _ in 0..11 { tab.press("tab") }
  expect tab.is_focused(entry(1))
  tab.press(each("enter", "space"))
  for key in "123456n1".chars { tab.press("{key}") }
  expect narrator(tab) == "Trace 1 was left in the drawing room at 8:00."
  expect tab.stored(:local, "session") == save
  tab.press_in("Back to 8:20", "enter")
  expect page(tab) == "8:20 8:20"
}

test "while a word is being chosen, pressing a trace only chooses it" {
  tab = after_looks("12")
  tab.click(entry(1))
  tab.click("Back to 8:20")
  tab.click("Have a word")
  tab.click(css("dialog .entry"))
  expect tab.is_checked(css("[name=trace]")) and tab.texts(css(".time")) == ["8:20"]
  tab.click("Never mind")
  expect page(tab) == "8:20 8:20" and tab.is_visible("Have a word")
}
