import test_tabs { css }
import ../player { open_party }

with test_tabs

test "only the heir is known at first" {
  tab = open_party()
  expect tab.count(css(".lineup select")) == 5 and not tab.is_visible("Suspect Farida")
  expect tab.count(css(".frame .token")) == 1 and tab.count(css(".drawing_room .token.heir")) == 1
}

test "a suspicion follows its guest, even if it's wrong, until it's withdrawn" {
  tab = open_party()
  tab.type("Suspect Ezra", "Snoop")
  expect tab.count(css(".library .token.snoop")) == 1
  tab.click("Watch the Library")
  tab.click("Turn the page")
  expect tab.count(css(".terrace .token.snoop")) == 1
  tab.type("Suspect Ezra", "Who knows?")
  expect tab.count(css(".terrace .token")) == 0
}
