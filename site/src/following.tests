// Turning back from a trace in the notebook to where it was left.
import test_tabs { BrowserTab, css }
import ./onlooker { times }
import ./player { after_looks, entry, narrator, open_party, play, resume, show, whereabouts }
import ./rules/house { Room }

with test_tabs

fn page(tab: BrowserTab) -> Text { tab.texts(css(".time, [aria-selected=true]")).join(" ") }

// Each marked panel's room, with its numbers.
fn marks(tab: BrowserTab) -> List<Text> {
  rooms = Room.all.filter(room => tab.count(css(".{room.name}.marked")) > 0)
  expect tab.count(css(".left-here")) == rooms.size
  rooms.map(room => "{room.name} {tab.texts(css(".{room.name} .trace-number")).join(" ")}")
}

test "a trace turns back to the page where it was left, and spends nothing" {
  tab = after_looks("123456")
  save = tab.stored(:local, "session")
  tab.click(entry(2))
  expect page(tab) == "8:40 8:40" and whereabouts(tab)[4] == "Cosmo"
  expect tab.attribute(css(".music_room"), "data-light") == "watched"
  expect narrator(tab) == "Trace 2 was left in the gallery at 8:40."
  expect marks(tab) == ["gallery 2"]
  tab.click(entry(3))
  expect page(tab) == "9:00 9:00" and narrator(tab) == "Trace 3 was left on the terrace at 9:00."
  expect marks(tab) == ["terrace 3"]
  tab.click("Back to 9:40")
  expect page(tab) == "9:40 9:40" and marks(tab) == [] and tab.is_visible("Have a word")
  expect tab.stored(:local, "session") == save
}

test "a cold trace can't be followed, since that would date it" {
  tab = after_looks("1234561")
  expect tab.texts(css(".notebook button .trace-number")) == ["6", "3", "2", "1"]
  screen = tab.screen()
  tab.click(css(".notebook [aria-label='Trace {each(4, 5)}']"))
  expect tab.screen() == screen
}

test "while a word is being chosen, pressing a trace only chooses it" {
  tab = after_looks("12")
  tab.click(entry(1))
  tab.click("Back to 8:20")
  tab.click("Have a word")
  tab.click(css("dialog .entry"))
  expect tab.is_checked(css("[name=trace]")) and tab.texts(css(".time")) == ["8:20"]
  tab.click("Never mind")
  expect page(tab) == "8:20 8:20" and tab.is_visible("Have a word")
}

test "only the trace that was last pressed is marked, until the player changes to another page" {
  tab = after_looks("1213")
  tab.click("8:40")
  report = narrator(tab)
  tab.click(entry(3))
  expect page(tab) == "8:40 8:40" and marks(tab) == ["music_room 3"]
  tab.click(entry(4))
  expect marks(tab) == ["music_room 4"]

  // Neither of these changes the page.
  tab.click("8:40")
  tab.type("Suspect Ezra", "Magpie")
  expect marks(tab) == ["music_room 4"]
  tab.click("8:20")
  expect marks(tab) == []
  tab.click("8:40")
  expect marks(tab) == [] and narrator(tab) == report
}

test "the mark moves to another room on the same page" {
  tab = after_looks("3121")
  tab.click(entry(1))
  expect page(tab) == "8:00 8:00" and marks(tab) == ["library 1"]
  expect tab.texts(css(".marked .name-tag")) == ["Augusta", "Cosmo", "Dolly", "Ezra"]
  tab.click(entry(2))
  expect page(tab) == "8:00 8:00" and marks(tab) == ["drawing_room 2"]
}

test "the marked page has its word, and the mark isn't saved" {
  tab = after_looks("12")
  show(tab, :bertie, 1)
  play(tab, "1")
  tab.click(entry(2))
  expect page(tab) == "8:20 8:20" and marks(tab) == ["library 2"]
  expect tab.has_text(css(".reply"), "Bertie owns up to being the fortune hunter.")
  tab.reload()
  expect page(tab) == "8:40 8:40" and marks(tab) == []
  expect tab.texts(css(".words-left")) == ["1 left"]
}

test "a mark is in one tab only, and goes when another tab changes the save" {
  first = after_looks("12")
  second = open_party()
  first.click(entry(1))
  expect marks(first) == ["drawing_room 1"]
  expect page(second) == "8:20 8:20" and marks(second) == []
  if each(false, true) {
    second.click("Turn the page")
    expect page(first) == "8:40 8:40"
  } else {
    second.type("Suspect Ezra", "Magpie")
    expect page(first) == "8:20 8:20"
  }

  expect marks(first) == []
}

test "a mark doesn't come back at the next party" {
  tab = after_looks("12")
  tab.click(entry(1))
  tab.click("New party")
  tab.click("Leave")
  play(tab, "123456")
  expect page(tab) == "9:40 9:40" and marks(tab) == []
}

test "in any evening, each fresh trace marks the panel of its own step, and shows nothing more" {
  set_time_limit(120s)
  played = onlooker.sample_evening(each(0..onlooker.sample_count))
  tab = resume(played)
  save = tab.stored(:local, "session")
  fresh = onlooker.findings(played, 12).filter(it => it.is_fresh())
  expect tab.texts(css(".notebook button .trace-number"))
    == fresh.reversed().map(it => "{it.number}")
  for finding in fresh {
    (number, time, room) = (finding.number, times[finding.step.turn], finding.step.room)
    tab.click(time)
    by_its_tab = tab.texts(css(".frame, .reply"))
    tab.click("Back to 11:40")
    tab.click(entry(number))
    expect page(tab) == "{time} {time}" and marks(tab) == ["{room.name} {number}"]
    expect narrator(tab) == "Trace {number} was left {room.place} at {time}."
    expect tab.texts(css(".frame, .reply")).map(it => it.replace(" {number} was left here", ""))
      == by_its_tab
    tab.click("Back to 11:40")
  }

  expect tab.stored(:local, "session") == save
}
