// Plays whole evenings, and reads back the verdict and every panel of the final comic.
import test_tabs { BrowserTab, css }
import ./onlooker { Drawn, Finding, findings, names_in, roles_in }
import ./player { at_midnight }
import ./rules/evening { Evening }
import ./rules/house { Room }
import ./rules/party { Party }
import ./rules/plots { Plot, Step }
import ./rules/tour
import ./script/secrets

with test_tabs

test "every trace links to its own step, from the panel where it was found" {
  set_time_limit(120s)
  played = onlooker.sample_evening(each(0..onlooker.sample_count))
  tab = play_through(played)
  found = findings(played, 12)
  expect tab.count(css(".reprint a")) == found.size + played.words().size
  for finding in found {
    step = finding.step
    tab.click(css("{panel_at(finding.found_on, step.room)} a", text: "trace {finding.number}"))
    caption = "{panel_at(step.turn, step.room)} .step.{step.plot.name}"
    expect tab.texts(css("{caption}:target .trace-number")) == ["{finding.number}"]
  }

  for talk in onlooker.talks(played, 12) {
    tab.click(css(".page-{talk.word.turn + 1} .reply a"))
    caption = "{panel_at(talk.step.turn, talk.step.room)} .step.{talk.step.plot.name}"
    expect tab.texts(css("{caption}:target .trace-number")) == ["{talk.word.trace}"]
  }
}

test "the ending tells all that happened, and nothing else" {
  set_time_limit(120s)
  played = onlooker.sample_evening(each(0..onlooker.sample_count))
  tab = play_through(played)
  found = findings(played, 12)
  expect_verdict(tab, played.steps, found.size)
  expect_words(tab, played)
  for turn in 0..12 {
    for room in Room.all {
      expect_picture(tab, played, turn, room, found)
      expect_captions(tab, played, turn, room, found)
    }

    expect_interruptions(tab, played, turn)
  }
}

test "the verdict and each page of the comic fit a sheet of paper, either way up" {
  set_time_limit(120s)

  // Every step is taken in the first evening, so it has many captions. The others have words.
  sample = if each(false, true) { onlooker.first_with_words + each(0..3) } else { 0 }
  tab = play_through(onlooker.sample_evening(sample))
  tab.set_printing(true)
  expect tab.texts(css("button")) == []

  // These are letter and A4, inside Chromium's margins.
  for (width, height) in [(739, 979), (979, 739), (717, 1045), (1045, 717)] {
    tab.resize(width, height)
    expect not tab.overflows_horizontally(css("html"))

    // The verdict shares the first sheet with the title.
    verdict = tab.bounding_box(css(".verdict"))
    expect verdict.y + verdict.height - tab.bounding_box(css("main")).y <= F64(height)
    for page in tab.bounding_boxes(css(".reprint")) { expect page.height <= F64(height) }
  }
}

fn play_through(played: Evening) -> BrowserTab {
  at_midnight(tour.keys_of(played.watches()), party: played.party.number, words: played.words())
}

fn panel_at(turn: Int, room: Room) -> Text { ".page-{turn + 1} figure:nth-child({Int(room) + 1})" }

fn expect_verdict(tab: BrowserTab, steps: [Step], traced: Int) {
  counts = Plot.all.map(plot => steps.count(step => step.plot == plot))
  [meetings, wooings, searches, swaps] = counts[..] else panic("there are four plots")
  expect tab.texts(css(".steps")) == [
    "{meetings} of 6 steps taken",
    "{wooings} of 5 steps taken",
    "{searches} of 4 steps taken",
    "{swaps} of 4 steps taken",
  ]

  went_well = [meetings == 6, wooings < 5, searches < 4, swaps < 4]
  expect tab.texts(css(".grade")).map(grade => grade == "Done") == went_well
  expect tab.count(css(".earned")) == went_well.count(it => it)
  expect tab.has_text(css(".tally"), "traced {traced} of {steps.size} secret step")
}

fn expect_words(tab: BrowserTab, played: Evening) {
  talks = onlooker.talks(played, 12)
  expect tab.count(css(".reply")) == talks.size
  for talk in talks {
    panel = panel_at(talk.word.turn, played.scenes[talk.word.turn].watched)
    culprit = if talk.owns_up() { "" } else { " It was {talk.culprit.first_name} who left it." }
    expect tab.texts(css("{panel} .upshot")) == ["{talk.summary()}{culprit} See the step"]
  }

  found_out = onlooker.plots_found_out(played, 12)
  expect tab.has_text(css(".tally"), "You saw through {found_out.size} of 5")
  for index, story in tab.texts(css(".story")) {
    plot = Plot.all[index]
    is_lost = played.steps.count(step => step.plot == plot) == plot.goal
    expect story.starts_with("Your word came in time.") == (found_out.has(plot) and not is_lost)
    expect story.starts_with("Your word came too late.") == (found_out.has(plot) and is_lost)
  }
}

fn expect_picture(tab: BrowserTab, played: Evening, turn: Int, room: Room, found: [Finding]) {
  panel = panel_at(turn, room)
  is_watched = played.scenes[turn].watched == room
  light = if is_watched { "watched" } else { "revealed" }
  expect tab.attribute(css("{panel} .frame.{room.name}"), "data-light") == light

  names = names_in(played, turn, room)
  expect tab.texts(css("{panel} .name-tag")).sorted() == names
  if is_watched {
    onlooker.expect_small_talk(tab.texts(css("{panel} .balloon")), names)
  }

  // Teacups and chairs are cleared after the page where they're found. Drawers and decoys stay.
  so_far = played.steps.filter(step => step.room == room and step.turn <= turn)
  plots_now = so_far.filter(step => step.turn == turn).map(step => step.plot)
  lying = so_far.filter(step => not found.any(it => it.step == step and it.found_on < turn))
  cups = lying.filter(step => step.plot == :love_match)
  found_out = onlooker.roles_found_out(played, turn)
  drawn = Drawn {
    teacups: cups.size,
    steaming_cups: if cups.last() is some(top) and turn - top.turn <= 2 { 2 } else { 0 },
    moved_chairs: Int(lying.any(step => step.plot == :bad_match)),
    open_drawers: so_far.count(step => step.plot == :snooping),
    decoys: so_far.count(step => step.plot == :swapping),
    nook_marks: Int(room == played.party.nook),
    halos: if is_watched { names.size } else { 0 },
    badges: roles_in(played, turn, room),
    hearts: 2 * Int(plots_now.has(:love_match)),
    roses: Int(plots_now.has(:bad_match)),
    lenses: Int(plots_now.has(:snooping)),
    sheepish_faces: if is_watched {
      0
    } else {
      roles_in(played, turn, room).count(role => found_out.has(role))
    },
  }

  onlooker.expect_drawn(tab, panel, drawn)
}

fn expect_captions(tab: BrowserTab, played: Evening, turn: Int, room: Room, found: [Finding]) {
  panel = panel_at(turn, room)
  steps = played.steps.filter(it => it.room == room and it.turn == turn)
  expect tab.count(css("{panel} .step")) == steps.size
  for step in steps {
    caption = "{panel} .step.{step.plot.name}"
    deed = tab.texts(css("{caption} .deed")).join("")
    expect tells_of(deed, played.party, step)
    label = found.first_where(it => it.step == step).map(it => "{it.number}") else "Trace not found"
    expect tab.texts(css(caption)) == ["{deed} {label}"]
  }
}

fn expect_interruptions(tab: BrowserTab, played: Evening, turn: Int) {
  scene = played.scenes[turn]
  earlier = played.steps.filter(step => step.turn < turn)
  stopped = Plot.all.filter(plot => {
    plots.is_ready(plot, scene.places, earlier, [])
      and not onlooker.plots_found_out(played, turn).has(plot)
      and roles_in(played, turn, scene.watched).has(plot.lead)
  })

  expect tab.texts(css(".page-{turn + 1} .foiled"))
    == stopped.map(plot => secrets.interruption(played.party, plot))
}

fn tells_of(deed: Str, party: Party, step: Step) -> Bool {
  match step.plot {
    :love_match =>
      deed.starts_with("{party.guest(:admirer).first_name} and {party.guest(:beloved).first_name} ")
    :bad_match => deed.starts_with("{party.guest(:hunter).first_name} ")
      and deed.ends_with(" {party.guest(:heir).first_name}.")
    :snooping => deed == "{party.guest(:snoop).first_name} goes through the drawers."
    :swapping =>
      deed == "{party.guest(:magpie).first_name} swaps {step.room.treasure} for {step.room.decoy}."
  }
}
