import test_tabs { css, open_tab }
import ./player { after_looks, open_party, show }

with test_tabs

test "a reload comes back to the same moment" {
  tab = after_looks("12345")
  tab.type("Suspect Cosmo", "Snoop")
  tab.reload()
  expect tab.texts(css(".time")) == ["9:20"] and tab.count(css(".entry")) == 2
  expect tab.attribute(css(".gallery"), "data-light") == "watched"
  expect tab.count(css(".library .token.snoop")) == 1
}

test "two tabs play one evening" {
  first = open_party()
  second = open_party()
  first.click("Watch the Library")
  second.click("Turn the page")
  first.click("Watch the Drawing Room")
  expect second.texts(css(".time")) == ["8:20"] and second.count(css(".entry")) == 1
}

test "a save that makes no sense gives a fresh party" {
  tab = open_tab("/")
  tab.store(
    :local,
    "session",
    each(
      "tea",
      `{"number":900}`,
      `{"number":2,"watches":[],"phase":"watching"}`,
      `{"number":2,"watches":["library"],"phase":"midnight"}`,
      `{"number":2,"suspicions":{"by_guest":["heir","heir","heir","heir","heir","heir"]}}`,
      `{"number":2,"watches":["library"],"words":[{"turn":0,"guest":"ezra","trace":1}]}`,
    ),
  )
  tab.reload()
  expect tab.is_visible("Party No. 1") and tab.count(css(".watch")) == 6
  tab.store(:local, "session", `{"number":2,"watches":["library"],"phase":"watching"}`)
  tab.reload()
  expect tab.is_visible("Party No. 2")
}

test "a save from before there were words opens with both, and keeps one that's had" {
  tab = open_tab("/")
  tab.store(
    :local,
    "session",
    `{"number":1,"watches":["library","drawing_room"],"phase":"watching","suspicions":{"by_guest":["undecided","undecided","snoop","undecided","undecided","undecided"]}}`,
  )
  tab.reload()
  expect tab.texts(css(".words-left")) == ["2 left"] and tab.value("Suspect Cosmo") == "snoop"
  show(tab, :bertie, 1)
  tab.reload()
  expect tab.texts(css(".words-left")) == ["1 left"] and tab.is_visible("Bertie is found out.")
}
