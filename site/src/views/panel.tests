import test_tabs { BoundingBox, BrowserTab, css }
import ../onlooker { times }
import ../player { after_looks, entry, is_inside, narrator, open_party, open_phone, play }

with test_tabs

test "a trace can't be seen until its room is watched" {
  tab = after_looks("1")
  expect narrator(tab) == "Augusta, Cosmo, Dolly and Ezra behave perfectly. You find no new traces."
  expect tab.count(css(".moved-chair")) == 0
  tab.click("Turn the page")
  expect tab.count(css(".moved-chair")) == 0
  tab.click("Watch the Drawing Room")
  expect tab.count(css(".drawing_room .moved-chair")) == 1
  expect tab.texts(css(".drawing_room .ring.bad_match")) == ["1"]
  expect narrator(tab).contains("But look! A chair, dragged out for a private word.")
}

test "each of several traces is drawn and numbered" {
  tab = after_looks("1234561")
  expect tab.count(css(".library .teacups")) == 2 and tab.count(css(".library .steam")) == 0
  expect tab.texts(css(".library .love_match .trace-number")) == ["4", "5"]
  expect tab.count(css(".library .decoy")) == 1
  expect tab.texts(css(".library .swapping .trace-number")) == ["6"]
  expect narrator(tab).contains("You find 3 traces")

  // The gallery's drawer was found earlier. The music room's is being searched just now, unseen.
  expect tab.count(css(".gallery .open-drawer")) == 1 and tab.count(css(".open-drawer")) == 1
}

test "three numbers on a chair leave the names of six guests clear" {
  set_time_limit(120s)
  tab = open_party(139)
  tab.set_reduced_motion(true)
  play(tab, "253355446")
  (names, numbers) = (css(".terrace .name-tag"), css(".terrace .trace-number"))
  expect tab.count(names) == 6 and tab.texts(numbers).sorted() == ["3", "4", "5", "6"]
  for width in [360, 660, 1280] {
    tab.resize(width, 900)
    tags = tab.bounding_boxes(names)
    for number in tab.bounding_boxes(numbers) { expect not tags.any(tag => tag.overlaps(number)) }
  }
}

test "fresh teacups steam" {
  tab = after_looks("12")
  tab.click("Turn the page")
  tab.click("Watch the Library")
  expect tab.count(css(".library .steam")) == 2
  expect narrator(tab).contains("Two teacups, still warm.")
}

test "before midnight, teacups and a moved chair show only on the page where they're found" {
  set_time_limit(120s)
  tab = after_looks("123456123456")
  for turn, time in times {
    tab.click(time)
    (pairs, chairs) = (2 * Int(turn + 1 == 7), Int(turn + 1 is 2 | 6 | 11))
    for panels in [".frame", "[data-light=watched]"] {
      expect tab.count(css("{panels} .teacups")) == pairs
      expect tab.count(css("{panels} .moved-chair")) == chairs
    }
  }
}

test "eyes mark the last three rooms that were watched" {
  tab = after_looks("1234")
  tab.click("Turn the page")
  rooms = ["library", "drawing_room", "music_room", "conservatory", "gallery"]
  expect rooms.map(room => tab.count(css(".{room} .eyes svg"))) == [0, 1, 2, 3, 0]
  expect tab.attribute(css(".conservatory .eyes"), "aria-label") == "Watched 1 turn ago"
}

test "the names in a marked crowd are large enough to read, and clear of each other" {
  set_time_limit(120s)
  tab = after_looks("3121")
  tab.resize(each(360, 1280), 640)
  tab.click(entry(1))
  names = tab.bounding_boxes(css(".marked .name-tag"))
  expect names.size == 4 and names.all(name => name.height >= 12.0)
  for slot in 1..4 { expect not names[slot - 1].overlaps(names[slot]) }
}

// All that's laid over a panel's picture, but for what's left out.
fn labels(tab: BrowserTab, room: Str, but_for: Str) -> List<BoundingBox> {
  tab.bounding_boxes(css(".{room} :is(.room-name, .name-tag, .token, .meanwhile):not({but_for})"))
}

test "on a narrow phone, a gray room's name and heart are in their box, and nothing covers them" {
  set_time_limit(120s)
  (width, height) = each((320, 568), (360, 640))
  tab = open_phone(width, height, party: 12)
  play(tab, "51")
  expect tab.texts(css(".drawing_room[data-light=hidden] .name-tag")) == ["Bertie", "Ezra"]
  box = tab.bounding_box(css(".drawing_room .room-name"))
  expect is_inside(tab.bounding_box(css(".drawing_room .nook svg")), box)
  expect is_inside(box, tab.bounding_box(css(".drawing_room")))
  expect not labels(tab, "drawing_room", ".room-name").any(label => label.overlaps(box))
}

test "on a narrow phone, six names in a gray room are clear of each other, and of their badges" {
  set_time_limit(120s)
  (width, height) = each((320, 568), (360, 640))
  tab = open_phone(width, height, party: 325)
  play(tab, "6")
  if each(false, true) {
    for name in ["Bertie", "Cosmo", "Dolly", "Ezra", "Farida"] {
      tab.type("Suspect {name}", "Snoop")
    }
  }

  expect tab.count(css(".library[data-light=hidden] .name-tag")) == 6
  for slot in 1..=6 {
    selector = ".name-tag:nth-child({slot} of .name-tag)"
    name = tab.bounding_box(css(".library {selector}"))
    expect not labels(tab, "library", selector).any(label => label.overlaps(name))
  }
}
