import test_tabs { css }
import ../onlooker { delay_lesson }
import ../player { after_looks, narrator, open_party, play, reveal_everything, show }
import ../rules/comic
import ../rules/house { Room, Turn }
import ../rules/party { Party }
import ../rules/replay { replay }
import ../rules/tour

with test_tabs

test "the narrator gives a lesson on each of the first six pages" {
  tab = open_party()
  for lesson in [
    "someone here is after Farida’s fortune",
    "Schemers avoid the rooms you’ve lately watched",
    "A look only delays a plot",
    "A trace stays fresh for two turns",
    "Note your suspicions below",
    "The sweethearts have a favorite nook",
  ] {
    expect narrator(tab).contains(lesson)
    tab.click("Watch the Library")
    tab.click("Turn the page")
  }
}

test "the narrator counts the looks that are left" {
  tab = after_looks("123456123")
  tab.click("Turn the page")
  expect narrator(tab).contains("You have 3 looks left.")
}

test "page 3 says that a look only delays a plot, whether or not one has interrupted anyone" {
  number = each(1, 73)
  interrupts = each(false, true)
  tab = open_party(number)
  var played = replay(Party(number), [])
  for turn in 0..2 {
    room = Room.all.first_where(room => {
      next = replay(played.party, played.watches() + [room])
      comic.reprinted(next, turn, room).foiled.is_empty() != interrupts
    }) else panic("no look does that")

    played.watch(room)
    tab.click("Watch the {room.title}")
    tab.click("Turn the page")
  }

  expect narrator(tab) == delay_lesson
}

test "the hint allows for Bertie's wooing on two turns running" {
  set_time_limit(120s)
  tab = after_looks("66")
  tab.click("Turn the page")
  expect narrator(tab) == delay_lesson
  play(tab, "6666666666")
  reveal_everything(tab)
  for (page, time, room) in [(5, "9:20", "music_room"), (6, "9:40", "library")] {
    expect tab.has_text(css(".page-{page} h3"), time)
    wooing = css(".page-{page} figure:has(.{room}) .step.bad_match")
    expect tab.has_text(wooing, "Bertie") and tab.has_text(wooing, "Farida")
  }
}

test "whatever the narrator says of lying low is borne out in play" {
  prompts = List.filled_by(12, turn => narration.speech(tour.after_turns(turn), Turn(turn), none))
  passages = prompts.filter(passage => passage.contains(" low"))
  expect passages.size == 1
  for passage in passages { onlooker.expect_true_of_lying_low(passage) }
}

test "the narrator says why only one room can be watched, and still gives the page's lesson" {
  tab = after_looks("123")
  show(tab, :ezra, 1)
  tab.click("Turn the page")
  expect narrator(tab)
    == "You stay in the music room to write Ezra an apology, so you can watch no other room. A trace stays fresh for two turns. Find it by then, and you’ll know who was in the room."
}

test "an offense on page 11 keeps the last look in the gallery" {
  tab = after_looks("12345612345")
  show(tab, :ezra, 1)
  tab.click("Turn the page")
  expect narrator(tab)
    == "You stay in the gallery to write Ezra an apology, so you can watch no other room. There’s time for one last look before midnight."

  expect tab.count(css(".watch")) == 1 and tab.count(css(".gallery .watch")) == 1
}

test "the narrator points out the first chance of a word, and no later one" {
  (keys, first) = each(("1234561", 2), ("233163361", 4))
  tab = open_party()
  for page in 1..=keys.size {
    play(tab, keys[page - 1..page])
    expect (page, narrator(tab).contains(narration.first_chance)) == (page, page == first)
  }
}

test "each page's prompt asks for a look in its own way" {
  tab = open_party()
  var on_page = Map<Int, Text>()
  for page in 1..=12 {
    if page > 1 { tab.click("Turn the page") }
    on_page[page] = narrator(tab)
    play(tab, tour.keys[page - 1..page])
  }

  expect on_page[4].ends_with("you’ll know who was in the room. Where next?")
  expect on_page[5].ends_with("around the house. Then choose a room.")
  expect on_page[6].ends_with("they’ll have it to themselves.")
  expect on_page[7] == "The guests drift about. Choose a room to watch. You have 6 looks left."
  expect on_page[12] == "There’s time for one last look before midnight. Choose a room."
}

test "the narrator reports an empty room, and a guest who's alone" {
  tab = after_looks("1234")
  expect narrator(tab) == "There’s nobody in the conservatory. You find no new traces."
  play(tab, "56123")
  expect narrator(tab)
    == "Ezra is the picture of innocence. But look! A drawer, thoroughly rummaged."
}
