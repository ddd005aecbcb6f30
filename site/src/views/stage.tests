import test_tabs { css }
import ../player { after_looks, narrator, open_party, press_each, show, whereabouts }

with test_tabs

test "the guests stand in their rooms, and move when the page is turned" {
  tab = open_party()
  expect whereabouts(tab) == ["Augusta Cosmo Dolly Ezra", "Bertie Farida", "", "", "", ""]
  tab.click("Watch the Library")
  expect tab.texts(css(".time")) == ["8:00"]
  tab.click("Turn the page")
  expect tab.texts(css(".time")) == ["8:20"]
  expect whereabouts(tab) == ["Augusta Dolly", "Bertie", "", "Cosmo Farida", "", "Ezra"]
}

test "the watched guests turn angelic, and the other five rooms fade" {
  tab = after_looks("1")
  expect tab.attribute(css(".library"), "data-light") == "watched"
  expect tab.count(css("[data-light=hidden]")) == 5
  expect tab.count(css(".library .halo")) == 4 and tab.count(css(".halo")) == 4
  expect tab.count(css(".watch")) == 0
  tab.click("Turn the page")
  expect tab.count(css(".watch")) == 6 and tab.count(css("[data-light=hidden]")) == 0
}

test "a double click spends one turn" {
  tab = open_party()
  tab.double_click("Watch the Terrace")
  tab.double_click("Turn the page")
  expect tab.texts(css(".time")) == ["8:20"] and tab.count(css(".watch")) == 6
}

test "only the watched guests make small talk" {
  tab = after_looks("1")
  expect tab.texts(css(".balloon"))
    == ["Cosmo: Nothing to report. Carry on.", "Dolly: Darling, do go on."]
  tab.click("Turn the page")
  expect tab.count(css(".balloon")) == 0
  tab.click("Watch the Drawing Room")
  expect tab.texts(css(".balloon")) == ["Bertie: I once nearly read a book."]
}

test "while an apology is owed, the other five panels and their keys do nothing" {
  set_time_limit(120s)
  tab = after_looks("123")
  show(tab, :ezra, 1)
  tab.click("Turn the page")
  if each(false, true) { tab.reload() }
  save = tab.stored(:local, "session")
  press_each(tab, "12456")
  for room in ["library", "drawing_room", "conservatory", "gallery", "terrace"] {
    tab.click(css(".{room}"))
  }

  expect tab.stored(:local, "session") == save and tab.count(css(".watch")) == 1
  tab.click("Watch the Music Room")
  show(tab, :augusta, 1)
  tab.click("Turn the page")
  expect narrator(tab).contains("to write Augusta an apology")
  expect tab.count(css(".watch")) == 1
  tab.press("3")
  tab.click("Turn the page")
  expect tab.count(css(".watch")) == 6 and not narrator(tab).contains("apology")
}
