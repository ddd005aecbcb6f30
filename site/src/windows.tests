// The game in the smallest windows that it's meant for.
import test_tabs { BoundingBox, BrowserTab, css, open_blank_tab }
import ./player { entry, is_in_full_view, play, press_each, show }

with test_tabs

fn open_phone(width: Int, height: Int, party: Int = 1) -> BrowserTab {
  tab = open_blank_tab()
  tab.add_touch_screen()
  tab.set_reduced_motion(true)
  tab.resize(width, height)
  tab.visit("/?party={party}")
  tab
}

fn is_inside(inner: BoundingBox, outer: BoundingBox) -> Bool {
  inner.x >= outer.x
    and inner.y >= outer.y
    and inner.x + inner.width <= outer.x + outer.width
    and inner.y + inner.height <= outer.y + outer.height
}

fn is_on_screen(tab: BrowserTab, target: Str, width: Int, height: Int) -> Bool {
  screen = BoundingBox { x: 0.0, y: 0.0, width: F64(width), height: F64(height) }
  is_inside(tab.bounding_box(target), screen)
}

test "on a phone on its side, the whole watched room is above the narrator, by taps or by keys" {
  set_time_limit(120s)
  (width, height) =
    each((568, 320), (560, 280), (600, 400), (639, 360), (639, 480), (1024, 280), (320, 480))
  tab = open_phone(width, height)
  if each(false, true) {
    press_each(tab, "1n2")
  } else {
    for label in ["Watch the Library", "Turn the page", "Watch the Drawing Room"] { tab.tap(label) }
  }

  expect is_in_full_view(tab, ".drawing_room", height)
  panel = tab.bounding_box(css(".drawing_room"))
  for part in [".room-name", ".balloon", ".actor", ".name-tag", ".ring.bad_match"] {
    expect is_inside(tab.bounding_box(css(".drawing_room {part}")), panel)
  }

  // Its lettering can be read at 640 by 360, where it's this wide.
  expect panel.width >= 194.0
  for label in ["Have a word", "Turn the page"] { expect is_on_screen(tab, label, width, height) }
}

test "in a low, wide window, the marked panel is in full view" {
  set_time_limit(120s)
  (width, height) = each((780, 280), (802, 293), (915, 330))
  tab = open_phone(width, height)
  play(tab, "12")
  tab.click(entry(1))
  expect tab.texts(css(".time")) == ["8:00"] and is_in_full_view(tab, ".drawing_room", height)
  expect tab.texts(css(".drawing_room :is(.room-name, .name-tag, .clue-number)"))
    == ["Drawing Room", "Bertie", "Farida", "1"]
}

test "in a low, wide window, the room of an apology is in full view, before its look and after" {
  set_time_limit(120s)
  (width, height) = each((780, 280), (844, 340), (915, 330))
  tab = open_phone(width, height)
  play(tab, "121")
  show(tab, :augusta, 1)
  tab.click("Turn the page")
  expect is_in_full_view(tab, ".library", height)
  expect tab.texts(css(".library .only")) == ["Watch this room"]
  tab.click("Watch the Library")
  expect is_in_full_view(tab, ".library[data-light=watched]", height)
}

// All that's laid over a panel's picture, but for what's left out.
fn labels(tab: BrowserTab, room: Str, but_for: Str) -> List<BoundingBox> {
  tab.bounding_boxes(css(".{room} :is(.room-name, .name-tag, .token, .meanwhile):not({but_for})"))
}

test "on a narrow phone, a gray room's name and heart are in their box, and nothing covers them" {
  set_time_limit(120s)
  (width, height) = each((320, 568), (360, 640))
  tab = open_phone(width, height, party: 12)
  play(tab, "51")
  expect tab.texts(css(".drawing_room[data-light=hidden] .name-tag")) == ["Bertie", "Ezra"]
  box = tab.bounding_box(css(".drawing_room .room-name"))
  expect is_inside(tab.bounding_box(css(".drawing_room .nook svg")), box)
  expect is_inside(box, tab.bounding_box(css(".drawing_room")))
  expect not labels(tab, "drawing_room", ".room-name").any(label => label.overlaps(box))
}

test "on a narrow phone, six names in a gray room are clear of each other, and of their badges" {
  set_time_limit(120s)
  (width, height) = each((320, 568), (360, 640))
  tab = open_phone(width, height, party: 325)
  play(tab, "6")
  if each(false, true) {
    for name in ["Bertie", "Cosmo", "Dolly", "Ezra", "Farida"] {
      tab.type("Suspect {name}", "Snoop")
    }
  }

  expect tab.count(css(".library[data-light=hidden] .name-tag")) == 6
  for slot in 1..=6 {
    selector = ".name-tag:nth-child({slot} of .name-tag)"
    name = tab.bounding_box(css(".library {selector}"))
    expect not labels(tab, "library", selector).any(label => label.overlaps(name))
  }
}

test "the warning that the evening can't be saved leaves the narrator's buttons clear" {
  set_time_limit(120s)
  tab = open_phone(360, 560)
  tab.set_dark_mode(each(false, true))
  tab.set_storage_full(true)
  play(tab, "1")
  press_each(tab, "n2")
  expect tab.is_visible("Your changes couldn't be saved on this device.")
  warning = tab.bounding_box(css(".unsaved"))
  for label in ["Have a word", "Turn the page"] {
    expect is_on_screen(tab, label, 360, 560) and not tab.bounding_box(label).overlaps(warning)
  }

  tab.tap("Have a word")
  tab.tap("Never mind")
  tab.tap("Turn the page")
  expect tab.texts(css(".time")) == ["8:40"]
  tab.tap("Dismiss")
  expect not tab.is_visible("Your changes couldn't be saved on this device.")
}
