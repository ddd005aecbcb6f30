// A plain model of what the player should know, for page tests that play any evening. It reads the
// record's scenes, steps and words, and works out the rest without the game's discoveries,
// traces, answers or panels.
import random
import test_tabs { BrowserTab, css }
import ./rules/evening { Evening }
import ./rules/house { Room }
import ./rules/party { Guest, Party, PartyNumber, Role }
import ./rules/plots { Plot, Step }
import ./rules/replay { replay }
import ./rules/tour { after_keys, word }
import ./rules/words { Word }
import ./script/small_talk

// Each is a party, and the keys of the rooms that are watched.
const extremes: List<(PartyNumber, Text)> = [
  (179, "461246232552"),  // All 19 steps are taken, and 18 are traced.
  (50, "635143122253"),   // This earns four stars.
  (205, "155242232323"),  // This earns none.
  (351, "165514636412"),  // All six guests are watched in one room.
  (500, "666666666666"),  // Nothing is ever found.
]

const extremes_with_words: List<(PartyNumber, Text, List<Word>)> = [
  // The word is on a page that already has many captions.
  (66, "666641223456", [word(7, :cosmo, 2)]),
  // There are 13 traces to choose from, which is all that there can be.
  (404, "654621534661", [word(10, :bertie, 16)]),
  (1, "121564341524", [word(2, :bertie, 1), word(7, :cosmo, 3)]),  // Both come in time.
]

pub const first_with_words = 12
pub const sample_count = 18

// The extremes come first, and the rest are played at random. A page test takes seconds for each
// evening, which is too slow for generated parameters.
pub fn sample_evening(index: Int) -> Evening {
  if index >= first_with_words { return evening_with_words(index - first_with_words) }
  if extremes.get(index) is some((number, keys)) { return after_keys(keys, party: number) }

  var dice = random.new(index)
  replay(Party(dice.below(500) + 1), List.filled_by(12, _ => Room.all[dice.below(6)]))
}

// The random ones have one word that's right and one that's wrong, in either order.
fn evening_with_words(index: Int) -> Evening {
  if extremes_with_words.get(index) is some((number, keys, chosen)) {
    played = after_keys(keys, chosen, party: number)
    expect played.words() == chosen
    return played
  }

  var dice = random.new(index)
  loop {
    var played = Evening(Party(dice.below(500) + 1))
    for turn in 0..12 {
      played.watch(required_room(played, turn) else Room.all[dice.below(6)])
      is_right = (index + played.exchanges.size) % 2 == 0
      suitable = possible_words(played, turn).filter(it => talk(played, it).owns_up() == is_right)
      if not suitable.is_empty() { played.have_word(suitable[dice.below(suitable.size)]) }
    }

    if played.exchanges.size == 2 { return played }
  }
}

// A word, with the step that left its trace and the guest who took that step.
pub data Talk { word: Word, step: Step, culprit: Guest }

pub fn Talk.owns_up(self) -> Bool { @word.guest == @culprit }

fn talk(played: Evening, had: Word) -> Talk {
  step = findings(played, had.turn + 1)[had.trace - 1].step
  role: Role = match step.plot {
    :bad_match => :hunter
    :snooping => :snoop
    :swapping => :magpie
    :love_match => panic("teacups can't be shown")
  }

  Talk { word: had, step, culprit: played.party.guest(role) }
}

// The words on the first few pages.
pub fn talks(played: Evening, pages: Int) -> List<Talk> {
  played.words().filter(it => it.turn < pages).map(it => talk(played, it))
}

pub fn talk_on(played: Evening, turn: Int) -> Talk? {
  talks(played, 12).first_where(it => it.word.turn == turn)
}

pub fn plots_found_out(played: Evening, pages: Int) -> List<Plot> {
  talks(played, pages).filter(it => it.owns_up()).map(it => it.step.plot)
}

pub fn roles_found_out(played: Evening, pages: Int) -> List<Role> {
  talks(played, pages).filter(it => it.owns_up()).map(it => played.party.role(it.culprit))
}

// The room that an apology keeps the player in.
pub fn required_room(played: Evening, turn: Int) -> Room? {
  if (try talk_on(played, turn - 1)).owns_up() { none } else { played.scenes[turn - 1].watched }
}

// Every word that could be had on a page, just after its look.
pub fn possible_words(played: Evening, turn: Int) -> List<Word> {
  if turn == 11 or talks(played, turn).size == 2 { return [] }
  guests = roles_in(played, turn, played.scenes[turn].watched)
    .filter(role => role != :heir and not roles_found_out(played, turn).has(role))
    .map(role => played.party.guest(role))
  excused = plots_found_out(played, turn) + [Plot.love_match]
  traces = findings(played, turn + 1).filter(it => not excused.has(it.step.plot))
  guests.flat_map(guest => traces.map(it => word(turn + 1, guest, it.number)))
}

pub fn Talk.summary(self) -> Text {
  name = @word.guest.first_name
  outcome = match @step.plot {
    _ if not @owns_up() => "is offended"
    :bad_match => "owns up to being the fortune hunter"
    :snooping => "owns up to being the snoop"
    else => "owns up to being the magpie"
  }

  "You show {name} trace {@word.trace}. {name} {outcome}."
}

pub data Finding { number: Int, step: Step, found_on: Int }

pub fn Finding.is_fresh(self) -> Bool { @found_on - @step.turn <= 2 }

// What the first few looks turn up.
pub fn findings(played: Evening, looks: Int) -> List<Finding> {
  var found = List<Finding>()
  for turn, scene in played.scenes[..looks] {
    for step in played.steps {
      if step.turn < turn and step.room == scene.watched and not found.any(it => it.step == step) {
        found.push(Finding { number: found.size + 1, step, found_on: turn })
      }
    }
  }

  found
}

pub fn roles_in(played: Evening, turn: Int, room: Room) -> List<Role> {
  Role.all.filter(role => played.scenes[turn].places.room_of(role) == room)
}

pub fn names_in(played: Evening, turn: Int, room: Room) -> List<Text> {
  roles_in(played, turn, room).map(role => "{played.party.guest(role).first_name}").sorted()
}

pub const times: List<Text> = [
  "8:00", "8:20", "8:40", "9:00", "9:20", "9:40", "10:00", "10:20", "10:40", "11:00", "11:20",
  "11:40",
]

// How many of each telling thing a panel draws.
pub data Drawn {
  teacups: Int,
  steaming_cups: Int,
  moved_chairs: Int,
  open_drawers: Int,
  decoys: Int,
  nook_marks: Int,
  halos: Int,
  badges: List<Role>,
  eyes: Int = 0,
  hearts: Int = 0,
  roses: Int = 0,
  lenses: Int = 0,
  sheepish_faces: Int = 0,
}

pub fn expect_drawn(tab: BrowserTab, panel: Str, drawn: Drawn) {
  counts: List<(Text, Int)> = [
    (".teacups", drawn.teacups),
    (".steam", drawn.steaming_cups),
    (".moved-chair", drawn.moved_chairs),
    (".open-drawer", drawn.open_drawers),
    (".decoy", drawn.decoys),
    (".nook", drawn.nook_marks),
    (".eyes svg", drawn.eyes),
    (".halo", drawn.halos),
    (".heart", drawn.hearts),
    (".rose", drawn.roses),
    (".lens", drawn.lenses),
    (".actor .sweat", drawn.sheepish_faces),
    (".token.sweetheart", drawn.badges.count(role => role is :admirer | :beloved)),
    (".token.hunter", Int(drawn.badges.has(:hunter))),
    (".token.heir", Int(drawn.badges.has(:heir))),
    (".token.snoop", Int(drawn.badges.has(:snoop))),
    (".token.magpie", Int(drawn.badges.has(:magpie))),
  ]

  // One question for all that's absent is much quicker than one for each.
  var absent = List<Text>()
  for (thing, count) in counts {
    if count == 0 {
      absent.push(thing)
    } else {
      expect (panel, thing, tab.count(css("{panel} {thing}"))) == (panel, thing, count)
    }
  }

  expect (panel, tab.count(css("{panel} :is({absent.join(", ")})"))) == (panel, 0)
}

pub fn expect_small_talk(balloons: [Text], present: [Text]) {
  expect balloons.size == min(present.size, 2)
  for balloon in balloons {
    (name, words) = balloon.cut_text(": ")
    expect present.has(name)
    expect Guest.all.any(
      guest => guest.first_name == name and small_talk.is_small_talk(guest, words else "")
    )
  }
}

fn steps_on_two_turns_running(played: Evening) -> Bool {
  played.steps.any(step => {
    played.steps.any(next => next.plot == step.plot and next.turn == step.turn + 1)
  })
}

fn steps_after_owning_up(played: Evening) -> Bool {
  played.exchanges.any(exchange => {
    played.steps.any(step => exchange.confession == step.plot and step.turn > exchange.word.turn)
  })
}

// "Lying low" sounds like a rest, and only one of its two kinds is. So a passage that tells of it
// has to say whether the plot can go on, as that's seen in the sample evenings.
pub fn expect_true_of_lying_low(passage: Str) {
  evenings = List.filled_by(sample_count, index => sample_evening(index))
  goes_on = if passage.contains("found out") {
    evenings.any(steps_after_owning_up)
  } else {
    evenings.any(steps_on_two_turns_running)
  }

  expect passage.contains(if goes_on { "still takes another" } else { "takes no more steps" })
}

// The narrator and the help both give this hint.
pub const delay_lesson = "A look only delays a plot. A schemer who’s interrupted tries again on the next turn. One who has taken a step lies low for a turn, but still takes another if the chance comes."
