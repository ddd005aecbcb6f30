// Whatever the game scrolls to is in full view: the watched panel, a marked one, the room of an
// apology, a reply, and the top of a new evening. test/panels_in_view.py tries many more windows.
import test_tabs { css }
import ./onlooker
import ./player {
  after_looks, at_midnight, begin_word, entry, is_in_full_view, is_inside, is_on_screen, narrator,
  open_party, open_phone, play, press_each, resume, show,
}
import ./rules/house { Room }
import ./script/narration

with test_tabs

test "each look shows the whole watched panel, above the narrator, wherever the page was scrolled" {
  set_time_limit(120s)
  (width, height) = each((320, 568), (390, 664), (667, 375), (844, 390), (1366, 600))
  tab = open_party()
  tab.set_reduced_motion(true)
  tab.resize(width, height)
  for turn in 0..12 {
    room = Room.all[turn % 6]
    tab.press("n")
    tab.focus(if turn % 4 < 2 { "Notebook" } else { "How to play" })
    if turn % 2 == 0 { tab.press("{Int(room) + 1}") } else { tab.click("Watch the {room.title}") }
    expect is_in_full_view(tab, ".{room.name}[data-light=watched]", height)
    narrator = tab.bounding_box(css(".narrator"))
    expect narrator.y + narrator.height <= F64(height)
  }
}

test "on a phone on its side, the whole watched room is above the narrator, by taps or by keys" {
  set_time_limit(120s)
  (width, height) =
    each((568, 320), (560, 280), (600, 400), (639, 360), (639, 480), (1024, 280), (320, 480))
  tab = open_phone(width, height)
  if each(false, true) {
    press_each(tab, "1n2")
  } else {
    for label in ["Watch the Library", "Turn the page", "Watch the Drawing Room"] { tab.tap(label) }
  }

  expect is_in_full_view(tab, ".drawing_room", height)
  panel = tab.bounding_box(css(".drawing_room"))
  for part in [".room-name", ".balloon", ".actor", ".name-tag", ".ring.bad_match"] {
    expect is_inside(tab.bounding_box(css(".drawing_room {part}")), panel)
  }

  // Its lettering can be read at 640 by 360, where it's this wide.
  expect panel.width >= 194.0
  for label in ["Have a word", "Turn the page"] { expect is_on_screen(tab, label, width, height) }
}

test "the narrator's longest words about a first chance leave the watched panel in view" {
  set_time_limit(120s)
  (width, height) = each((320, 568), (667, 375), (870, 400))
  tab = open_party(193)
  tab.set_reduced_motion(true)
  tab.resize(width, height)
  press_each(tab, "1n2")
  expect tab.count(css(".halo")) == 6 and narrator(tab).contains(narration.first_chance)
  expect is_in_full_view(tab, "[data-light=watched]", height)
}

test "the marked panel comes into full view, and its number covers no name" {
  set_time_limit(120s)
  (width, height) = each((320, 568), (360, 640), (480, 320), (667, 375), (1280, 500))
  tab = resume(onlooker.sample_evening(0))
  tab.set_reduced_motion(true)
  tab.resize(width, height)

  // These were left in five different rooms.
  for trace_number in [1, 2, 10, 14, 18] {
    tab.click(entry(trace_number))
    expect is_in_full_view(tab, ".marked", height)
    number = tab.bounding_box(css(".left-here"))
    names = tab.bounding_boxes(css(".marked :is(.room-name, .name-tag, .token)"))
    expect names.size >= 2 and not names.any(name => name.overlaps(number))
  }

  expect not tab.overflows_horizontally(css("html"))
}

test "in a low, wide window, the marked panel is in full view" {
  set_time_limit(120s)
  (width, height) = each((780, 280), (802, 293), (915, 330))
  tab = open_phone(width, height)
  play(tab, "12")
  tab.click(entry(1))
  expect tab.texts(css(".time")) == ["8:00"] and is_in_full_view(tab, ".drawing_room", height)
  expect tab.texts(css(".drawing_room :is(.room-name, .name-tag, .trace-number)"))
    == ["Drawing Room", "Bertie", "Farida", "1"]
}

test "on a phone, an apology's room comes into view, and following a trace doesn't excuse it" {
  set_time_limit(120s)
  tab = open_party()
  tab.resize(360, 640)
  play(tab, "121")
  show(tab, :augusta, 1)
  tab.click("Turn the page")
  expect is_in_full_view(tab, ".library", 640)
  expect tab.texts(css(".library .only")) == ["Watch this room"]
  tab.click(entry(1))
  expect tab.texts(css(".time")) == ["8:00"] and is_in_full_view(tab, ".drawing_room.marked", 640)
  tab.click("Back to 9:00")
  expect narrator(tab).contains("to write Augusta an apology")
  expect tab.count(css(".watch")) == 1 and tab.count(css(".library .watch")) == 1
  expect is_in_full_view(tab, ".library", 640)
}

test "turning the page after an offense shows the whole room, wherever the page was scrolled" {
  set_time_limit(120s)
  (width, height) = each((320, 568), (568, 320), (667, 375), (1366, 500))
  tab = open_party()
  tab.set_reduced_motion(true)
  tab.resize(width, height)

  // The gallery is in the last row, and the narrator has the most to say on page 6.
  press_each(tab, "1n2n3n4n5")
  show(tab, :bertie, 2)
  tab.focus(each("How to play", "Notebook"))
  tab.press("n")
  expect tab.count(css(".gallery .only")) == 1 and is_in_full_view(tab, ".gallery", height)
}

test "in a low, wide window, the room of an apology is in full view, before its look and after" {
  set_time_limit(120s)
  (width, height) = each((780, 280), (844, 340), (915, 330))
  tab = open_phone(width, height)
  play(tab, "121")
  show(tab, :augusta, 1)
  tab.click("Turn the page")
  expect is_in_full_view(tab, ".library", height)
  expect tab.texts(css(".library .only")) == ["Watch this room"]
  tab.click("Watch the Library")
  expect is_in_full_view(tab, ".library[data-light=watched]", height)
}

test "on a phone, the choices fit, and the reply comes into view above the narrator" {
  set_time_limit(120s)
  tab = after_looks("1234561")
  height = each(568, 740)
  tab.resize(360, height)
  begin_word(tab, :bertie, each(1, 2))
  box = tab.bounding_box(css("dialog"))
  expect box.x >= 0.0
    and box.x + box.width <= 360.0
    and not tab.overflows_horizontally(css("dialog"))

  // The second click mustn't turn the page, which would hide the reply.
  tab.double_click("Show the trace")
  expect is_in_full_view(tab, ".reply", height) and tab.bounding_box(css(".reply")).y >= 0.0
  expect not tab.overflows_horizontally(css("html"))
}

test "a new evening begins at the top of a phone's screen" {
  set_time_limit(120s)
  tab = at_midnight()
  tab.resize(360, 740)
  tab.click("Try this one again")
  tab.click("Start again")
  expect tab.bounding_box(css("h1")).y >= 0.0
}
