import ./party { PartyNumber }
import ./replay { replay }

test "the party ends after twelve turns" {
  evening = replay(Party(1), List.filled(20, Room.library))
  expect evening.is_over() and evening.scenes.size == 12
}

test "no plot passes its goal, or takes two steps in a turn" (
  number: PartyNumber,
  watches: [Room; 12],
) {
  events = replay(Party(number), watches).events
  for plot in Plot.all {
    expect events.count(event => event.plot == plot) <= plot.goal
  }

  expect Set.of(events.map(event => (event.turn, event.plot))).size == events.size
}

test "following the heir all evening blocks the bad match" (number: PartyNumber) {
  var evening = Evening(Party(number))
  while not evening.is_over() { evening.watch(evening.places().room_of(:heir)) }
  expect plots.progress(evening.events, :bad_match) == 0
}

test "clearing the nook and then looking away shelters the good match" (
  number: PartyNumber,
  away: Room,
) {
  party = Party(number)
  if away == party.nook { return }
  watches = List.filled_by(turn_count, turn => if turn % 2 == 0 { party.nook } else { away })
  expect plots.is_complete(replay(party, watches).events, :love_match)
}

test "a trace is found the first time that its room is watched afterward" (
  number: PartyNumber,
  watches: [Room; 12],
) {
  evening = replay(Party(number), watches)
  for id, event in evening.events {
    wait = watches[event.turn..].find(event.room)
    found = evening.traces.filter(trace => trace.event == id)
    expect found.size == if wait is none { 0 } else { 1 }
    for trace in found { expect wait == trace.found_on - event.turn }
  }
}
