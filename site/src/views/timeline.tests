import test_tabs { css }
import ../player { after_looks, whereabouts }

with test_tabs

test "an earlier page can be reread, but not replayed" {
  tab = after_looks("123")
  tab.click("Turn the page")
  tab.click("8:20")
  expect whereabouts(tab) == ["Augusta Dolly", "Bertie", "", "Cosmo Farida", "", "Ezra"]
  expect tab.attribute(css(".drawing_room"), "data-light") == "watched"
  expect tab.count(css(".watch")) == 0
  tab.click("Back to 9:00")
  expect tab.count(css(".watch")) == 6
  expect tab.is_disabled("9:20")
}

test "each tab's map marks the room that was watched" {
  tab = after_looks("123")
  expect tab.count(css(".seen")) == 3
  expect tab.count(css("[aria-selected=true] .seen:nth-child(3)")) == 1
}
