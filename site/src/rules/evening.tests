import ./party { PartyNumber }

test "the party ends after twelve turns" {
  evening = replay(Party(1), List.filled(20, Room.library))
  expect evening.is_over() and evening.scenes.size == 12
}

test "no plot passes its goal, or takes two steps in a turn" (
  number: PartyNumber,
  watches: [Room; 12],
) {
  events = replay(Party(number), watches).events
  for plot in Plot.all {
    expect events.count(event => event.plot == plot) <= plot.goal
  }

  expect Set.of(events.map(event => (event.turn, event.plot))).size == events.size
}

test "following the heir all evening blocks the bad match" (number: PartyNumber) {
  var evening = Evening(Party(number))
  while not evening.is_over() { evening.watch(evening.places().room_of(:heir)) }
  expect plots.progress(evening.events, :bad_match) == 0
}

test "clearing the nook and then looking away shelters the good match" (
  number: PartyNumber,
  away: Room,
) {
  party = Party(number)
  if away == party.nook { return }
  watches = List.filled_by(turn_count, turn => if turn % 2 == 0 { party.nook } else { away })
  expect plots.is_complete(replay(party, watches).events, :love_match)
}
