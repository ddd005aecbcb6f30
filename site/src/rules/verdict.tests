// Most of these tests keep the game fair, by having simple chaperones play every party.
import random
import ./evening { Evening }
import ./house { Room, turn_count }
import ./party { Party, party_count }

fn steps(plot: Plot, count: Size) -> List<Step> {
  List.filled(count, Step { turn: 0, room: :library, plot })
}

expect stars([]) == 3
expect stars(steps(:love_match, 5)) == 3

expect stars(
  steps(:love_match, 6) + steps(:bad_match, 4) + steps(:snooping, 3) + steps(:swapping, 3)
) == 4

expect stars(steps(:bad_match, 5) + steps(:snooping, 4) + steps(:swapping, 4)) == 0

// How much a chaperone who knew every secret would want to watch a room.
fn urgency(evening: Evening, places: plots.Places, room: Room) -> Int {
  Plot.all.sum(plot => {
    steps_left = plot.goal - plots.progress(evening.steps, plot)
    would_block =
      plots.is_ready(plot, places, evening.steps, []) and places.room_of(plot.lead) == room
    would_shelter = steps_left > 0 and room == evening.party.nook
    match plot {
      :love_match if would_block => -100
      :love_match if would_shelter => 20
      _ if would_block => 36 / steps_left
      else => 0
    }
  })
}

fn is_spoiled(evening: Evening) -> Bool {
  turns_left = turn_count - evening.turn()
  plots.progress(evening.steps, :love_match) + turns_left < Plot.love_match.goal
    or Plot.all.any(plot => plot != :love_match and is_complete(evening.steps, plot))
}

fn can_be_perfect(evening: Evening) -> Bool {
  if evening.is_over() or is_spoiled(evening) { return stars(evening.steps) == 4 }

  places = evening.places()
  for room in Room.all.sorted_by(room => -urgency(evening, places, room)) {
    var next = copy evening
    next.watch(room)
    if can_be_perfect(next) { return true }
  }

  false
}

test "every party can be won with four stars" {
  for number in 1..=party_count { expect can_be_perfect(Evening(Party(number))) }
}

test "watching at random earns four stars at fewer than one party in fifty" {
  var dice = random.new(0), wins = 0
  for number in 1..=party_count {
    var played = Evening(Party(number))
    while not played.is_over() { played.watch(Room.all[dice.below(6)]) }
    if stars(played.steps) == 4 { wins += 1 }
  }

  expect wins < party_count / 50
}

test "just following the heir earns four stars at fewer than one party in ten" {
  var wins = 0
  for number in 1..=party_count {
    var played = Evening(Party(number))
    while not played.is_over() { played.watch(played.places().room_of(:heir)) }
    if stars(played.steps) == 4 { wins += 1 }
  }

  expect wins < party_count / 10
}
