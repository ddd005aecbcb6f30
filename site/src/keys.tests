import test_tabs { css, wait }
import ./player { after_looks, at_midnight, open_party, press_each }
import ./rules/suspicions { Suspicion }

with test_tabs

test "typing snoop in a suspicion's menu doesn't turn the page" {
  set_time_limit(120s)
  tab = after_looks("1")
  tab.focus("Suspect Ezra")
  press_each(tab, "snoop")
  expect (tab.texts(css(".time")), tab.value("Suspect Ezra")) == (["8:00"], "snoop")
}

test "any suspicion can be typed in full, before a look or after it, and makes no move" {
  set_time_limit(120s)
  choices = Suspicion.all.filter(choice => choice != :heir)
  choice = choices[each(0..choices.size)]
  tab = if each(false, true) { after_looks("1") } else { open_party() }
  narration = tab.texts(css(".narrator"))
  tab.focus("Suspect Ezra")
  press_each(tab, choice.label.lower_ascii())
  expect tab.value("Suspect Ezra") == choice.name
  expect tab.texts(css(".narrator")) == narration
}

test "in a menu, a number works straight after a word, and N works after a pause" {
  set_time_limit(120s)
  tab = open_party()
  tab.press_in("Suspect Ezra", "m")
  tab.press("3")
  expect tab.attribute(css(".music_room"), "data-light") == "watched"
  tab.press_in("Suspect Dolly", "s")
  wait(1.5s)
  tab.press("n")
  expect tab.texts(css(".time")) == ["8:20"]
}

test "Tab reaches all that a mouse can press or rest on" {
  set_time_limit(120s)
  tab = match each(0..3) {
    0 => open_party()
    1 => after_looks("1234561")
    else => at_midnight()
  }

  // The arrow keys reach the other pages' tabs.
  for_mouse = ":is(button, a, select, [data-tip], [title]):not([aria-selected=false])"
  tab.press_in("How to play", "tab")
  var reached = 1
  for _ in 0..40 {
    if tab.is_focused("How to play") { break }
    reached += tab.count(css("{for_mouse}:focus"))
    tab.press("tab")
  }

  expect tab.is_focused("How to play") and reached == tab.count(css(for_mouse))
}
