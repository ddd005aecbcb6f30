import ./party { PartyNumber }
import ./replay { replay }

test "the party ends after twelve turns" {
  evening = replay(Party(1), List.filled(20, Room.library))
  expect evening.is_over() and evening.scenes.size == 12
}

test "no plot passes its goal, or takes two steps in a turn" (
  number: PartyNumber,
  watches: [Room; 12],
) {
  steps = replay(Party(number), watches).steps
  for plot in Plot.all { expect steps.count(step => step.plot == plot) <= plot.goal }

  expect Set.of(steps.map(step => (step.turn, step.plot))).size == steps.size
}

test "following the heir all evening blocks the bad match" (number: PartyNumber) {
  var evening = Evening(Party(number))
  while not evening.is_over() { evening.watch(evening.places().room_of(:heir)) }
  expect plots.progress(evening.steps, :bad_match) == 0
}

test "clearing the nook and then looking away shelters the good match" (
  number: PartyNumber,
  away: Room,
) {
  party = Party(number)
  if away == party.nook { return }
  watches = List.filled_by(turn_count, turn => if turn % 2 == 0 { party.nook } else { away })
  expect plots.is_complete(replay(party, watches).steps, :love_match)
}

test "a trace is found the first time that its room is watched afterward" (
  number: PartyNumber,
  watches: [Room; 12],
) {
  evening = replay(Party(number), watches)
  for id, step in evening.steps {
    wait = watches[step.turn..].find(step.room)
    found = evening.discoveries.filter(discovery => discovery.step_id == id)
    expect found.size == if wait is none { 0 } else { 1 }
    for discovery in found { expect wait == discovery.found_on - step.turn }
  }
}
