// Plays whole evenings, and reads back every page before the look, after it, and when it's reread.
import test_tabs { BrowserTab, css }
import ./onlooker { Drawn, Finding, findings, names_in, roles_in, times }
import ./player { open_party, show }
import ./rules/evening { Evening }
import ./rules/house { Room }
import ./rules/party { Role }
import ./rules/plots { Plot }

with test_tabs

test "every page shows all that the player knows, and no more" {
  set_time_limit(120s)
  played = onlooker.sample_evening(each(0..onlooker.sample_count))
  tab = open_party(played.party.number)
  for turn, room in played.watches() {
    if turn > 0 { tab.click("Turn the page") }
    expect_page(tab, played, turn, looks: turn, talked: turn)
    tab.click("Watch the {room.title}")
    expect_page(tab, played, turn, looks: turn + 1, talked: turn)
    if onlooker.talk_on(played, turn) is some(talk) {
      expect_choices(tab, played, turn)
      show(tab, talk.word.guest, talk.word.trace)
      expect_page(tab, played, turn, looks: turn + 1, talked: turn + 1)
    }
  }

  // These pages come from the save, and nothing that was found later may show in their panels.
  tab.reload()
  for turn, time in times {
    tab.click(time)
    expect_page(tab, played, turn, looks: 12, talked: 12)
  }
}

// `talked` is the number of pages whose words have been had.
fn expect_page(tab: BrowserTab, played: Evening, turn: Int, looks: Int, talked: Int) {
  known = findings(played, min(looks, turn + 1))
  watched: Room? = if turn < looks { played.scenes[turn].watched } else { none }
  expect tab.texts(css(".time")) == [times[turn]]
  known_roles = onlooker.roles_found_out(played, talked) + [Role.heir]
  for room in Room.all {
    expect_panel(tab, played, turn, room, watched, known, known_roles)
  }

  expect_notebook(tab, played, findings(played, looks))
  expect_words(tab, played, turn, talked)
  can_talk = looks == turn + 1 and talked == turn and onlooker.possible_words(played, turn).size > 0
  expect tab.is_visible("Have a word") == can_talk
}

fn expect_words(tab: BrowserTab, played: Evening, turn: Int, talked: Int) {
  talks = onlooker.talks(played, talked)
  expect tab.texts(css(".upshot"))
    == talks.filter(it => it.word.turn == turn).map(it => it.summary())
  expect tab.texts(css(".words-left")) == ["{2 - talks.size} left"]
  expect tab.texts(css(".word-had")) == talks.map(it => "{times[it.word.turn]} {it.summary()}")
  confessed = talks.filter(it => it.owns_up())
  expect tab.count(css(".found-out")) == confessed.size
  for talk in confessed {
    expect tab.texts(css(".{talk.step.plot.name} .found-out"))
      == ["{talk.culprit.first_name} is found out."]
  }
}

fn expect_choices(tab: BrowserTab, played: Evening, turn: Int) {
  tab.click("Have a word")
  traces = tab.texts(css("dialog .trace-number"))
  offered = tab.texts(css(".guests label")).flat_map(name => traces.map(it => "{name} {it}"))
  possible = onlooker.possible_words(played, turn).map(it => "{it.guest.first_name} {it.trace}")
  expect offered.sorted() == possible.sorted()
  tab.click("Never mind")
}

fn has_love_note(finding: Finding) -> Bool { finding.step.plot is :love_match | :snooping }

fn expect_panel(
  tab: BrowserTab,
  played: Evening,
  turn: Int,
  room: Room,
  watched: Room?,
  known: [Finding],
  known_roles: [Role],
) {
  panel = ".frame.{room.name}"
  light = if watched is none { "open" } else if watched == room { "watched" } else { "hidden" }
  expect tab.attribute(css(panel), "data-light") == light

  names = names_in(played, turn, room)
  found_here = known.filter(it => it.step.room == room)
  just_found = found_here.filter(it => it.found_on == turn)
  last_look = played.scenes[..turn].find_last_where(scene => scene.watched == room)
  drawn = Drawn {
    teacups: just_found.count(it => it.step.plot == :love_match),
    steaming_cups: 2 * Int(just_found.any(it => it.step.plot == :love_match and it.is_fresh())),
    moved_chairs: Int(just_found.any(it => it.step.plot == :bad_match)),
    open_drawers: found_here.count(it => it.step.plot == :snooping),
    decoys: found_here.count(it => it.step.plot == :swapping),
    nook_marks: Int(room == played.party.nook and known.any(has_love_note)),
    halos: if watched == room { names.size } else { 0 },
    // The player has noted no suspicions, so only the heir and those who've owned up wear badges.
    badges: roles_in(played, turn, room).filter(role => known_roles.has(role)),
    eyes: if watched is none and last_look is some(then) { max(4 - (turn - then), 0) } else { 0 },
  }

  onlooker.expect_drawn(tab, panel, drawn)

  // This is every word in the panel.
  var words: List<Text> = [room.title]
  words.extend(names)
  if watched is none {
    if (onlooker.required_room(played, turn) else room) == room { words.push("Watch this room") }
  } else if watched == room {
    balloons = tab.texts(css("{panel} .balloon"))
    onlooker.expect_small_talk(balloons, names)
    words.extend(balloons)
    words.extend(just_found.sorted_by(it => Int(it.step.plot)).map(it => "{it.number}"))
  } else if not names.is_empty() {
    words.push("Meanwhile…")
  }

  expect tab.texts(css(panel)) == [words.join(" ")]
}

fn expect_notebook(tab: BrowserTab, played: Evening, known: [Finding]) {
  note = known.first_where(has_love_note)?.number
  entries = known.reversed().map(finding => {
    entry = "{finding.number} {description(finding)} {deduction(played, finding)}"
    if finding.number == note {
      "{entry} With it, a love note: “Meet me {played.party.nook.place}.”"
    } else {
      entry
    }
  })

  expect tab.texts(css(".entry")) == entries
  for plot in Plot.all {
    traced = known.count(it => it.step.plot == plot)
    expect tab.count(css(".duty.{plot.name} .traced")) == traced
    expect tab.name_of(css(".duty.{plot.name} .pips")) == "{traced} of {plot.goal} steps traced"
  }
}

fn description(finding: Finding) -> Text {
  room = finding.step.room
  match finding.step.plot {
    :love_match if finding.is_fresh() => "Two teacups, still warm."
    :love_match => "Two teacups, stone cold."
    :bad_match => "A chair, dragged out for a private word."
    :snooping => "A drawer, thoroughly rummaged."
    :swapping => "That’s {room.decoy}, where {room.treasure} should be."
  }
}

fn deduction(played: Evening, finding: Finding) -> Text {
  (turn, room) = (finding.step.turn, finding.step.room)
  if not finding.is_fresh() {
    return "Found {room.place} at {times[finding.found_on]}, too late to date."
  }

  var names = names_in(played, turn, room)
  last = names.pop() else panic("someone took the step")
  present = if names.is_empty() { last } else { "{names.join(", ")} and {last}" }
  "Left {room.place} at {times[turn]}. Present: {present}."
}
