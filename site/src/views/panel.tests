import test_tabs { css }
import ../onlooker { times }
import ../player { after_looks, narrator, open_party, play }

with test_tabs

test "a trace can't be seen until its room is watched" {
  tab = after_looks("1")
  expect narrator(tab) == "Augusta, Cosmo, Dolly and Ezra behave perfectly. You find no new traces."
  expect tab.count(css(".moved-chair")) == 0
  tab.click("Turn the page")
  expect tab.count(css(".moved-chair")) == 0
  tab.click("Watch the Drawing Room")
  expect tab.count(css(".drawing_room .moved-chair")) == 1
  expect tab.texts(css(".drawing_room .ring.bad_match")) == ["1"]
  expect narrator(tab).contains("But look! A chair, dragged out for a private word.")
}

test "each of several traces is drawn and numbered" {
  tab = after_looks("1234561")
  expect tab.count(css(".library .teacups")) == 2 and tab.count(css(".library .steam")) == 0
  expect tab.texts(css(".library .love_match .clue-number")) == ["4", "5"]
  expect tab.count(css(".library .decoy")) == 1
  expect tab.texts(css(".library .swapping .clue-number")) == ["6"]
  expect narrator(tab).contains("You find 3 traces")

  // The gallery's drawer was found earlier. The music room's is being searched just now, unseen.
  expect tab.count(css(".gallery .open-drawer")) == 1 and tab.count(css(".open-drawer")) == 1
}

test "three numbers on a chair leave the names of six guests clear" {
  set_time_limit(120s)
  tab = open_party(139)
  tab.set_reduced_motion(true)
  play(tab, "253355446")
  (names, numbers) = (css(".terrace .name-tag"), css(".terrace .clue-number"))
  expect tab.count(names) == 6 and tab.texts(numbers).sorted() == ["3", "4", "5", "6"]
  for width in [360, 660, 1280] {
    tab.resize(width, 900)
    tags = tab.bounding_boxes(names)
    for number in tab.bounding_boxes(numbers) { expect not tags.any(tag => tag.overlaps(number)) }
  }
}

test "fresh teacups steam" {
  tab = after_looks("12")
  tab.click("Turn the page")
  tab.click("Watch the Library")
  expect tab.count(css(".library .steam")) == 2
  expect narrator(tab).contains("Two teacups, still warm.")
}

test "before midnight, teacups and a moved chair show only on the page where they're found" {
  set_time_limit(120s)
  tab = after_looks("123456123456")
  for turn, time in times {
    tab.click(time)
    (pairs, chairs) = (2 * Int(turn + 1 == 7), Int(turn + 1 is 2 | 6 | 11))
    for panels in [".frame", "[data-light=watched]"] {
      expect tab.count(css("{panels} .teacups")) == pairs
      expect tab.count(css("{panels} .moved-chair")) == chairs
    }
  }
}

test "eyes mark the last three rooms that were watched" {
  tab = after_looks("1234")
  tab.click("Turn the page")
  rooms = ["library", "drawing_room", "music_room", "conservatory", "gallery"]
  expect rooms.map(room => tab.count(css(".{room} .favor svg"))) == [0, 1, 2, 3, 0]
  expect tab.attribute(css(".conservatory .favor"), "aria-label") == "Watched 1 turn ago"
}
