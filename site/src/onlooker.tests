// A plain model of what the player should know, for page tests that play any evening. It reads the
// record's scenes and steps, and works out the rest without the game's traces, clues or panels.
import random
import test_tabs { BrowserTab, css }
import ./rules/evening { Evening }
import ./rules/house { Room }
import ./rules/party { Guest, Party, PartyNumber, Role }
import ./rules/plots { Event }
import ./script/small_talk

// Each is a party, and the keys of the rooms that are watched.
const extremes: List<(PartyNumber, Text)> = [
  (179, "461246232552"),  // All 19 steps are taken, and 18 are traced.
  (50, "635143122253"),   // This earns four stars.
  (205, "155242232323"),  // This earns none.
  (351, "165514636412"),  // All six guests are watched in one room.
  (500, "666666666666"),  // Nothing is ever found.
]

pub const sample_count = 12

// The extremes come first, and the rest are played at random. A page test takes seconds for each
// evening, which is too slow for generated parameters.
pub fn sample_evening(index: Int) -> Evening {
  if extremes.get(index) is some((number, keys)) {
    return evening.replay(Party(number), keys.bytes.map(key => Room.all[key - '1']))
  }

  var dice = random.new(index)
  evening.replay(Party(dice.below(500) + 1), List.filled_by(12, _ => Room.all[dice.below(6)]))
}

pub data Finding { number: Int, event: Event, found_on: Int }

pub fn Finding.is_fresh(self) -> Bool { @found_on - @event.turn <= 2 }

// What the first few looks turn up.
pub fn findings(played: Evening, looks: Int) -> List<Finding> {
  var found = List<Finding>()
  for turn, scene in played.scenes[..looks] {
    for event in played.events {
      if event.turn < turn
          and event.room == scene.watched
          and not found.any(it => it.event == event) {
        found.push(Finding { number: found.size + 1, event, found_on: turn })
      }
    }
  }

  found
}

pub fn roles_in(played: Evening, turn: Int, room: Room) -> List<Role> {
  Role.all.filter(role => played.scenes[turn].places.room_of(role) == room)
}

pub fn names_in(played: Evening, turn: Int, room: Room) -> List<Text> {
  roles_in(played, turn, room).map(role => "{played.party.guest(role).first_name}").sorted()
}

pub const times: List<Text> = [
  "8:00", "8:20", "8:40", "9:00", "9:20", "9:40", "10:00", "10:20", "10:40", "11:00", "11:20",
  "11:40",
]

// How many of each telling thing a panel draws.
pub data Drawn {
  teacups: Int,
  steaming_cups: Int,
  moved_chairs: Int,
  open_drawers: Int,
  decoys: Int,
  nook_marks: Int,
  halos: Int,
  badges: List<Role>,
  eyes: Int = 0,
  hearts: Int = 0,
  roses: Int = 0,
  lenses: Int = 0,
}

pub fn expect_drawn(tab: BrowserTab, panel: Str, drawn: Drawn) {
  counts: List<(Text, Int)> = [
    (".teacups", drawn.teacups),
    (".steam", drawn.steaming_cups),
    (".moved-chair", drawn.moved_chairs),
    (".open-drawer", drawn.open_drawers),
    (".decoy", drawn.decoys),
    (".nook", drawn.nook_marks),
    (".favor svg", drawn.eyes),
    (".halo", drawn.halos),
    (".heart", drawn.hearts),
    (".rose", drawn.roses),
    (".lens", drawn.lenses),
    (".token.sweetheart", drawn.badges.count(role => role is :admirer | :beloved)),
    (".token.hunter", Int(drawn.badges.has(:hunter))),
    (".token.heir", Int(drawn.badges.has(:heir))),
    (".token.snoop", Int(drawn.badges.has(:snoop))),
    (".token.magpie", Int(drawn.badges.has(:magpie))),
  ]

  // One question for all that's absent is much quicker than one for each.
  var absent = List<Text>()
  for (thing, count) in counts {
    if count == 0 {
      absent.push(thing)
    } else {
      expect (panel, thing, tab.count(css("{panel} {thing}"))) == (panel, thing, count)
    }
  }

  expect (panel, tab.count(css("{panel} :is({absent.join(", ")})"))) == (panel, 0)
}

pub fn expect_small_talk(balloons: [Text], present: [Text]) {
  expect balloons.size == min(present.size, 2)
  for balloon in balloons {
    (name, words) = balloon.cut_text(": ")
    expect present.has(name)
    expect Guest.all.any(
      guest => guest.first_name == name and small_talk.is_small_talk(guest, words else "")
    )
  }
}
