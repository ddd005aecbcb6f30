import test_tabs { css, open_tab }
import ./player { at_midnight, watching_turn, whereabouts }

with test_tabs

test "an evening that's under way is only abandoned on purpose" {
  tab = watching_turn(2)
  tab.click("8:20")
  tab.click("New party")
  tab.click("Stay")
  expect tab.is_visible("Party No. 1") and tab.count(css(".entry")) == 1
  tab.click("New party")
  tab.click("Leave")
  expect not tab.is_visible("Party No. 1") and tab.count(css(".entry")) == 0

  // The page that was being reread is forgotten too.
  for _ in 0..2 {
    tab.click("Watch the Gallery")
    tab.click("Turn the page")
  }

  expect tab.texts(css(".time")) == ["8:40"]
}

test "a party can be tried again" {
  tab = at_midnight()
  tab.click("Try this one again")
  expect whereabouts(tab) == ["Augusta Cosmo Dolly Ezra", "Bertie Farida", "", "", "", ""]
  expect tab.count(css(".frame .token")) == 1
}

test "the invitation is a link to the same party" {
  tab = at_midnight()
  tab.click("Invite a friend")
  expect tab.copied() is some(link) and link.starts_with("http") and link.ends_with("/?party=1")
}

test "a link opens its party, and following it again loses nothing" {
  tab = open_tab("/?party=77")
  expect tab.is_visible("Party No. 77") and tab.address() == "/"
  tab.click("Watch the Gallery")
  tab.visit("/?party=77")
  expect tab.is_visible("Turn the page") and not tab.is_visible("Stay")
  tab.visit("/?party=78")
  tab.click("Stay")
  expect tab.is_visible("Party No. 77")
}

test "a friend's link asks before it replaces the final comic" {
  reading = at_midnight()
  invited = open_tab("/?party=78")
  expect reading.count(css(".reprint")) == 12
  invited.click("Leave")
  expect invited.is_visible("Party No. 78")
}

test "a link to no party says so" {
  tab = open_tab("/?party={each("0", "501", "tea")}")
  expect tab.is_visible("Party No. 1")
  expect tab.is_visible("There’s no such party. They’re numbered from 1 to 500.")
}
