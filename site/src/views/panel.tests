import test_tabs { css, open_tab }
import ../onlooker { times }
import ../player { watching_turn }

with test_tabs

test "a trace can't be seen until its room is watched" {
  tab = watching_turn(0)
  expect tab.texts(css(".narrator p"))
    == ["Augusta, Cosmo, Dolly and Ezra behave perfectly. You find no new traces."]
  expect tab.count(css(".moved-chair")) == 0
  tab.click("Turn the page")
  expect tab.count(css(".moved-chair")) == 0
  tab.click("Watch the Drawing Room")
  expect tab.count(css(".drawing_room .moved-chair")) == 1
  expect tab.texts(css(".drawing_room .ring.bad_match")) == ["1"]
  expect tab.has_text(css(".narrator p"), "But look! A chair, dragged out for a private word.")
}

test "each of several traces is drawn and numbered" {
  tab = watching_turn(6)
  expect tab.count(css(".library .teacups")) == 2 and tab.count(css(".library .steam")) == 0
  expect tab.texts(css(".library .love_match .clue-number")) == ["4", "5"]
  expect tab.count(css(".library .decoy")) == 1
  expect tab.texts(css(".library .swapping .clue-number")) == ["6"]
  expect tab.has_text(css(".narrator p"), "You find 3 traces")

  // The gallery's drawer was found earlier. The music room's is being searched just now, unseen.
  expect tab.count(css(".gallery .open-drawer")) == 1 and tab.count(css(".open-drawer")) == 1
}

test "three numbers on a chair leave the names of six guests clear" {
  set_time_limit(120s)
  tab = open_tab("/?party=139")
  tab.set_reduced_motion(true)
  for key in "2n5n3n3n5n5n4n4n6".chars { tab.press("{key}") }
  (names, numbers) = (css(".terrace .name-tag"), css(".terrace .clue-number"))
  expect tab.count(names) == 6 and tab.texts(numbers).sorted() == ["3", "4", "5", "6"]
  for width in [360, 660, 1280] {
    tab.resize(width, 900)
    tags = tab.bounding_boxes(names)
    for number in tab.bounding_boxes(numbers) { expect not tags.any(tag => tag.overlaps(number)) }
  }
}

test "fresh teacups steam" {
  tab = watching_turn(1)
  tab.click("Turn the page")
  tab.click("Watch the Library")
  expect tab.count(css(".library .steam")) == 2
  expect tab.has_text(css(".narrator p"), "Two teacups, still warm.")
}

test "before midnight, teacups and a moved chair show only on the page where they're found" {
  set_time_limit(120s)
  tab = watching_turn(11)
  for turn, time in times {
    tab.click(time)
    (pairs, chairs) = (2 * Int(turn + 1 == 7), Int(turn + 1 is 2 | 6 | 11))
    for panels in [".frame", "[data-light=watched]"] {
      expect tab.count(css("{panels} .teacups")) == pairs
      expect tab.count(css("{panels} .moved-chair")) == chairs
    }
  }
}

test "eyes mark the last three rooms that were watched" {
  tab = watching_turn(3)
  tab.click("Turn the page")
  rooms = ["library", "drawing_room", "music_room", "conservatory", "gallery"]
  expect rooms.map(room => tab.count(css(".{room} .favor svg"))) == [0, 1, 2, 3, 0]
  expect tab.attribute(css(".conservatory .favor"), "aria-label") == "Watched 1 turn ago"
}
