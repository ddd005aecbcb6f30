import test_tabs { BrowserTab, css, open_tab }
import ./player { after_looks, at_midnight, open_party, reveal_everything, whereabouts }

with test_tabs

test "an evening that's under way is only abandoned on purpose" {
  tab = after_looks("123")
  tab.click("8:20")
  tab.click("New party")
  tab.click("Stay")
  expect tab.is_visible("Party No. 1") and tab.count(css(".entry")) == 1
  tab.click("New party")
  tab.click("Leave")
  expect not tab.is_visible("Party No. 1") and tab.count(css(".entry")) == 0

  // The page that was being reread is forgotten too.
  for _ in 0..2 {
    tab.click("Watch the Gallery")
    tab.click("Turn the page")
  }

  expect tab.texts(css(".time")) == ["8:40"]
}

type Progress = suspected | looked | turned_page | looked_last | finished

fn played_until(progress: Progress) -> BrowserTab {
  tab = match progress {
    :suspected => open_party()
    :looked | :turned_page => after_looks("1")
    :looked_last => after_looks("123456123456")
    :finished => at_midnight()
  }

  if progress == :suspected { tab.type("Suspect Ezra", "Snoop") }
  if progress == :turned_page { tab.click("Turn the page") }
  tab
}

test "whatever the player has done, no link changes the save unless they agree" {
  set_time_limit(120s)
  tab = played_until(Progress.all[each(0..Progress.all.size)])
  save = tab.stored(:local, "session")
  expect save is not none
  for party in ["78", "1", "501", ""] {
    tab.visit("/?party={party}")
    expect tab.stored(:local, "session") == save
    expect tab.is_visible("Stay") == (party == "78")
    if party == "78" { tab.click("Stay") }
  }
}

test "whatever the player has done, a new party waits until they agree" {
  set_time_limit(120s)
  tab = played_until(Progress.all[each(0..Progress.all.size)])
  save = tab.stored(:local, "session")
  tab.click("New party")
  expect tab.stored(:local, "session") == save
  tab.click("Leave")
  expect not tab.is_visible("Party No. 1")
}

test "no button on the ending changes the save at one press" {
  set_time_limit(120s)
  tab = at_midnight()
  save = tab.stored(:local, "session")
  buttons = tab.texts(css("button"))
  expect save is not none and not buttons.is_empty()
  for button in buttons {
    tab.click(button)
    expect (button, tab.stored(:local, "session")) == (button, save)
    tab.reload()
  }
}

fn finished_with_a_guess() -> BrowserTab {
  tab = after_looks("123456123456")
  tab.type("Suspect Cosmo", "Snoop")
  reveal_everything(tab)
  tab
}

test "the ending's buttons ask first, and staying keeps the comic and the guesses" {
  set_time_limit(120s)
  tab = finished_with_a_guess()
  for button in ["Try this one again", "Chaperone another party", "New party"] {
    for is_by_escape in [false, true] {
      tab.click(button)
      expect tab.is_visible("Your comic of Party No. 1 will be lost.")
      if is_by_escape { tab.press("escape") } else { tab.click("Stay") }
      expect tab.count(css("dialog")) == 0
      expect tab.count(css(".reprint")) == 12 and tab.is_visible("You knew it!")
      tab.reload()
      expect tab.count(css(".reprint")) == 12 and tab.is_visible("You knew it!")
    }
  }
}

test "the ending's question says whether it's this party again, or another" {
  tab = at_midnight()
  for (button, question) in [
    ("Try this one again", "Start this party again?"),
    ("Chaperone another party", "Leave for another party?"),
  ] {
    tab.click(button)
    expect tab.texts(css("dialog h2")) == [question]
    tab.click("Stay")
  }
}

test "leaving the ending opens a different party" {
  tab = at_midnight()
  tab.click(each("New party", "Chaperone another party"))
  tab.click("Leave")
  expect not tab.is_visible("Party No. 1") and tab.count(css(".watch")) == 6
}

test "a party can be tried again" {
  tab = finished_with_a_guess()
  tab.click("Try this one again")
  tab.click("Start again")
  expect tab.is_visible("Party No. 1") and tab.texts(css(".time")) == ["8:00"]
  expect tab.count(css(".map .seen")) == 0 and tab.value("Suspect Cosmo") == "undecided"
  expect whereabouts(tab) == ["Augusta Cosmo Dolly Ezra", "Bertie Farida", "", "", "", ""]
  expect tab.count(css(".frame .token")) == 1
}

test "the invitation is a link to the same party" {
  tab = at_midnight()
  tab.click("Invite a friend")
  expect tab.copied() is some(link) and link.starts_with("http") and link.ends_with("/?party=1")
}

test "a link opens its party, and following it again loses nothing" {
  tab = open_tab("/?party=77")
  expect tab.is_visible("Party No. 77") and tab.address() == "/"
  tab.click("Watch the Gallery")
  tab.visit("/?party=77")
  expect tab.is_visible("Turn the page") and not tab.is_visible("Stay")
  tab.visit("/?party=78")
  tab.click("Stay")
  expect tab.is_visible("Party No. 77")
}

test "a friend's link asks before it replaces the final comic" {
  reading = at_midnight()
  invited = open_tab("/?party=78")
  expect reading.count(css(".reprint")) == 12
  invited.click("Leave")
  expect invited.is_visible("Party No. 78")
}

test "agreeing to lose one party doesn't lose another that a second tab has begun since" {
  asking = after_looks("1")
  asking.click("New party")
  other = open_tab("/?party=78")
  other.click("Leave")
  other.click("Watch the Gallery")
  asking.click("Leave")
  expect other.is_visible("Party No. 78") and other.is_visible("Turn the page")
  expect asking.is_visible("Your evening at Party No. 78 will be lost.")
  asking.click("Leave")
  expect not other.is_visible("Party No. 78")
}

test "whatever a second tab does while the question is open, it's asked again" {
  set_time_limit(120s)
  asking = after_looks("1")
  other = open_party()
  if each(false, true) { asking.visit("/?party=78") } else { asking.click("New party") }
  for move in ["Turn the page", "Watch the Gallery", "Suspect Ezra"] {
    if move == "Suspect Ezra" { other.type(move, "Snoop") } else { other.click(move) }
    save = other.stored(:local, "session")
    asking.click("Leave")
    expect other.stored(:local, "session") == save
  }

  asking.click("Leave")
  expect not other.is_visible("Party No. 1")
}

test "a link to no party says so" {
  tab = open_tab("/?party={each("0", "501", "tea")}")
  expect tab.is_visible("Party No. 1")
  expect tab.is_visible("There’s no such party. They’re numbered from 1 to 500.")
}
