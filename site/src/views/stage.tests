import test_tabs { css }
import ../player {
  after_looks, narrator, open_party, play, press_each, reveal_everything, show, whereabouts,
}
import ../rules/evening
import ../rules/party { Party }

with test_tabs

test "the guests stand in their rooms, and move when the page is turned" {
  tab = open_party()
  expect whereabouts(tab) == ["Augusta Cosmo Dolly Ezra", "Bertie Farida", "", "", "", ""]
  tab.click("Watch the Library")
  expect tab.texts(css(".time")) == ["8:00"]
  tab.click("Turn the page")
  expect tab.texts(css(".time")) == ["8:20"]
  expect whereabouts(tab) == ["Augusta Dolly", "Bertie", "", "Cosmo Farida", "", "Ezra"]
}

test "the watched guests turn angelic, and the other five rooms fade" {
  tab = after_looks("1")
  expect tab.attribute(css(".library"), "data-light") == "watched"
  expect tab.count(css("[data-light=hidden]")) == 5
  expect tab.count(css(".library .halo")) == 4 and tab.count(css(".halo")) == 4
  expect tab.count(css(".watch")) == 0
  tab.click("Turn the page")
  expect tab.count(css(".watch")) == 6 and tab.count(css("[data-light=hidden]")) == 0
}

const delay_lesson = "A look only delays a plot. A schemer who’s interrupted tries again on the next turn. One who has taken a step lies low for a turn, but still takes another if the chance comes."

test "page 3 says that a look only delays a plot, whether or not one has interrupted anyone" {
  number = each(1, 73)
  interrupts = each(false, true)
  tab = open_party(number)
  var played = evening.replay(Party(number), [])
  for turn in 0..2 {
    room = Room.all.first_where(room => {
      next = evening.replay(played.party, played.watches() + [room])
      comic.reprinted(next, turn, room).foiled.is_empty() != interrupts
    }) else panic("no look does that")

    played.watch(room)
    tab.click("Watch the {room.title}")
    tab.click("Turn the page")
  }

  expect narrator(tab) == delay_lesson
}

test "the help says that a look only delays a plot" {
  tab = open_party()
  tab.click("How to play")
  expect tab.texts(css("dialog p")).has(delay_lesson)
}

test "the hint allows for Bertie's wooing on two turns running" {
  set_time_limit(120s)
  tab = after_looks("66")
  tab.click("Turn the page")
  expect narrator(tab) == delay_lesson
  play(tab, "6666666666")
  reveal_everything(tab)
  for (page, time, room) in [(5, "9:20", "music_room"), (6, "9:40", "library")] {
    expect tab.has_text(css(".page-{page} h3"), time)
    wooing = css(".page-{page} figure:has(.{room}) .secret.bad_match")
    expect tab.has_text(wooing, "Bertie") and tab.has_text(wooing, "Farida")
  }
}

test "the narrator gives a lesson on each of the first six pages" {
  tab = open_party()
  for lesson in [
    "someone here is after Farida’s fortune",
    "Schemers avoid the rooms you’ve lately watched",
    "A look only delays a plot",
    "A trace stays fresh for two turns",
    "Note your suspicions below",
    "The sweethearts have a favorite nook",
  ] {
    expect narrator(tab).contains(lesson)
    tab.click("Watch the Library")
    tab.click("Turn the page")
  }
}

test "the narrator counts the looks that are left" {
  tab = after_looks("123456123")
  tab.click("Turn the page")
  expect narrator(tab).contains("You have 3 looks left.")
}

test "a double click spends one turn" {
  tab = open_party()
  tab.double_click("Watch the Terrace")
  tab.double_click("Turn the page")
  expect tab.texts(css(".time")) == ["8:20"] and tab.count(css(".watch")) == 6
}

test "only the watched guests make small talk" {
  tab = after_looks("1")
  expect tab.texts(css(".balloon"))
    == ["Cosmo: Nothing to report. Carry on.", "Dolly: Darling, do go on."]
  tab.click("Turn the page")
  expect tab.count(css(".balloon")) == 0
  tab.click("Watch the Drawing Room")
  expect tab.texts(css(".balloon")) == ["Bertie: I once nearly read a book."]
}

test "while an apology is owed, the other five panels and their keys do nothing" {
  set_time_limit(120s)
  tab = after_looks("123")
  show(tab, :ezra, 1)
  tab.click("Turn the page")
  if each(false, true) { tab.reload() }
  save = tab.stored(:local, "session")
  press_each(tab, "12456")
  for room in ["library", "drawing_room", "conservatory", "gallery", "terrace"] {
    tab.click(css(".{room}"))
  }

  expect tab.stored(:local, "session") == save and tab.count(css(".watch")) == 1
  tab.click("Watch the Music Room")
  show(tab, :augusta, 1)
  tab.click("Turn the page")
  expect narrator(tab).contains("to write Augusta an apology")
  expect tab.count(css(".watch")) == 1
  tab.press("3")
  tab.click("Turn the page")
  expect tab.count(css(".watch")) == 6 and not narrator(tab).contains("apology")
}

test "the narrator says why only one room can be watched, and still gives the page's lesson" {
  tab = after_looks("123")
  show(tab, :ezra, 1)
  tab.click("Turn the page")
  expect narrator(tab)
    == "You stay in the music room to write Ezra an apology, so you can watch no other room. A trace stays fresh for two turns. Find it by then, and you’ll know who was in the room."
}

test "an offense on page 11 keeps the last look in the gallery" {
  tab = after_looks("12345612345")
  show(tab, :ezra, 1)
  tab.click("Turn the page")
  expect narrator(tab)
    == "You stay in the gallery to write Ezra an apology, so you can watch no other room. There’s time for one last look before midnight."

  expect tab.count(css(".watch")) == 1 and tab.count(css(".gallery .watch")) == 1
}

test "the narrator points out the first chance of a word, and no later one" {
  (keys, first) = each(("1234561", 2), ("233163361", 4))
  tab = open_party()
  for page in 1..=keys.size {
    play(tab, keys[page - 1..page])
    expect (page, narrator(tab).contains(narration.first_chance)) == (page, page == first)
  }
}

test "the help gives the rules of a word" {
  tab = open_party()
  tab.click("How to play")
  for rule in ["two words an evening", "takes no more steps", "has to be at the same room"] {
    expect tab.has_text(css("dialog"), rule)
  }
}
