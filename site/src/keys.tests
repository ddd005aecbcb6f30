import test_tabs { css }
import ./player { watching_turn }

with test_tabs

test "typing snoop in a suspicion's menu doesn't turn the page" {
  tab = watching_turn(0)
  tab.focus("Suspect Ezra")
  for letter in "snoop".chars { tab.press("{letter}") }
  expect (tab.texts(css(".time")), tab.value("Suspect Ezra")) == (["8:00"], "snoop")
}
