// Playing by the keyboard: the shortcuts, typing in a menu, and moving the focus.
import test_tabs { css, role, wait }
import ./player { after_looks, at_midnight, begin_word, entry, narrator, open_party, press_each }
import ./rules/suspicions { Suspicion }

with test_tabs

test "a whole evening can be played by keys, and extra presses do nothing" {
  tab = open_party()
  for turn in 0..12 {
    for key in ["{turn % 6 + 1}", "6", "n", "n"] { tab.press(key) }
  }

  expect tab.count(css(".entry")) == 9
  expect tab.is_focused("Let midnight strike")
}

test "a word can be had by keys alone" {
  set_time_limit(120s)
  tab = open_party()
  press_each(tab, "1n2n3")
  for key in ["shift+tab", "enter", "tab", "down", "tab", "space", "tab", "tab", "enter"] {
    tab.press(key)
  }

  expect tab.is_focused(css(".reply"))
  expect tab.texts(css(".upshot")) == ["You show Ezra trace 1. Ezra is offended."]
  tab.press("n")
  expect tab.texts(css(".time")) == ["9:00"]
}

test "a trace can be followed by keys alone, and then no key plays on" {
  set_time_limit(120s)
  tab = open_party()
  press_each(tab, "1n2")
  save = tab.stored(:local, "session")

  // Tab passes five suspicions, the notebook and its four duties.
  for _ in 0..11 { tab.press("tab") }
  expect tab.is_focused(entry(1))
  tab.press(each("enter", "space"))
  press_each(tab, "123456n1")
  expect narrator(tab) == "Trace 1 was left in the drawing room at 8:00."
  expect tab.stored(:local, "session") == save
  tab.press_in("Back to 8:20", "enter")
  expect tab.texts(css(".time, [aria-selected=true]")) == ["8:20", "8:20"]
}

test "keys don't play behind the help, or while an earlier page is showing" {
  tab = after_looks("1")
  tab.click("Turn the page")
  tab.click("How to play")
  tab.press("3")
  tab.click("Back to the party")
  tab.click("8:00")
  tab.press("3")
  tab.click("Back to 8:20")
  expect tab.count(css(".watch")) == 6
}

test "keys don't play on while a word is being chosen, and backing out is free" {
  tab = after_looks("1234561")
  save = tab.stored(:local, "session")
  begin_word(tab, :bertie, 1)
  press_each(tab, "123456n1")
  if each(false, true) { tab.press("escape") } else { tab.click("Never mind") }
  expect tab.count(css("dialog")) == 0 and tab.stored(:local, "session") == save

  // The choices are forgotten too.
  tab.click("Have a word")
  expect tab.is_disabled("Show the trace") and tab.has_text(css(".stakes"), "2 words left")
}

test "keys still work just after a suspicion is noted" {
  tab = open_party()
  tab.type("Suspect Ezra", "Snoop")
  tab.press("3")
  expect tab.attribute(css(".music_room"), "data-light") == "watched"
}

test "typing snoop in a suspicion's menu doesn't turn the page" {
  set_time_limit(120s)
  tab = after_looks("1")
  tab.focus("Suspect Ezra")
  press_each(tab, "snoop")
  expect (tab.texts(css(".time")), tab.value("Suspect Ezra")) == (["8:00"], "snoop")
}

test "any suspicion can be typed in full, before a look or after it, and makes no move" {
  set_time_limit(120s)
  choices = Suspicion.all.filter(choice => choice != :heir)
  choice = choices[each(0..choices.size)]
  tab = if each(false, true) { after_looks("1") } else { open_party() }
  narration = tab.texts(css(".narrator"))
  tab.focus("Suspect Ezra")
  press_each(tab, choice.label.lower_ascii())
  expect tab.value("Suspect Ezra") == choice.name
  expect tab.texts(css(".narrator")) == narration
}

test "in a menu, a number works straight after a word, and N works after a pause" {
  set_time_limit(120s)
  tab = open_party()
  tab.press_in("Suspect Ezra", "m")
  tab.press("3")
  expect tab.attribute(css(".music_room"), "data-light") == "watched"
  tab.press_in("Suspect Dolly", "s")
  wait(1.5s)
  tab.press("n")
  expect tab.texts(css(".time")) == ["8:20"]
}

test "Tab reaches all that a mouse can press or rest on" {
  set_time_limit(120s)
  tab = match each(0..3) {
    0 => open_party()
    1 => after_looks("1234561")
    else => at_midnight()
  }

  // The arrow keys reach the other pages' tabs.
  for_mouse = ":is(button, a, select, [data-tip], [title]):not([aria-selected=false])"
  tab.press_in("How to play", "tab")
  var reached = 1
  for _ in 0..40 {
    if tab.is_focused("How to play") { break }
    reached += tab.count(css("{for_mouse}:focus"))
    tab.press("tab")
  }

  expect tab.is_focused("How to play") and reached == tab.count(css(for_mouse))
}

test "the keyboard can find out what a duty's dots mean" {
  set_time_limit(120s)
  tab = after_looks("12")
  tab.press_in("Notebook", "tab")
  tab.press("tab")
  wait(1s)
  expect tab.texts(role(:tooltip)) == ["You’ve traced 1 of 5 steps. There may have been more."]
}
