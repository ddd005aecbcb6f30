import test_tabs { css }
import ../player { after_looks, open_party, play, show }

with test_tabs

test "only the heir is known at first" {
  tab = open_party()
  expect tab.count(css(".lineup select")) == 5 and not tab.is_visible("Suspect Farida")
  expect tab.count(css(".frame .token")) == 1 and tab.count(css(".drawing_room .token.heir")) == 1
}

test "a suspicion follows its guest, even if it's wrong, until it's withdrawn" {
  tab = open_party()
  tab.type("Suspect Ezra", "Snoop")
  expect tab.count(css(".library .token.snoop")) == 1
  tab.click("Watch the Library")
  tab.click("Turn the page")
  expect tab.count(css(".terrace .token.snoop")) == 1
  tab.type("Suspect Ezra", "Who knows?")
  expect tab.count(css(".terrace .token")) == 0
}

test "a guest who owns up wears their true badge, which can't be changed" {
  tab = after_looks("12")
  tab.type("Suspect Bertie", "Magpie")
  show(tab, :bertie, 1)
  if each(false, true) { tab.reload() }
  expect tab.count(css(".drawing_room .token.hunter")) == 1 and tab.count(css(".token.magpie")) == 0
  expect tab.texts(css(".known")) == ["Fortune hunter", "Has a fortune"]
  expect not tab.is_visible("Suspect Bertie")
  play(tab, "3")
  expect tab.count(css(".frame .token.hunter")) == 1 and not tab.is_visible("Have a word")
}

test "an offended guest keeps the player's suspicion, which can still be changed" {
  tab = after_looks("123")
  tab.type("Suspect Ezra", "Fortune hunter")
  show(tab, :ezra, 1)
  expect tab.value("Suspect Ezra") == "hunter" and tab.count(css(".music_room .token.hunter")) == 1
  tab.type("Suspect Ezra", "Snoop")
  expect tab.count(css(".music_room .token.snoop")) == 1
}
