import ./party { PartyNumber }
import ./tour

fn places_after(
  number: PartyNumber,
  watches: [Room],
  steps: [Step] = [],
  found_out: [Plot] = [],
) -> Places {
  Situation { party: Party(number), turn: 8, watches, steps, found_out }.places()
}

test "eyes fade over three turns" {
  watches: List<Room> = [:library, :drawing_room, :music_room, :conservatory]
  expect Room.all.map(room => eyes_on(watches, room)) == [0, 1, 2, 3, 0, 0]
  expect eyes_on([], :library) == 0
  expect eyes_on([:library, :library, :terrace], :library) == 2
}

test "the hunter follows the heir, and the sweethearts make for the nook" (number: PartyNumber) {
  places = places_after(number, [])
  expect places.room_of(:hunter) == places.room_of(:heir)
  expect places.room_of(:admirer) == Party(number).nook
  expect places.room_of(:beloved) == Party(number).nook
}

test "the snoop and the magpie go on to rooms that they haven't done" (number: PartyNumber) {
  role = each(Role.snoop, Role.magpie)
  done: List<Room> = [:library, :gallery, :terrace]
  steps = done.map(room => Step { turn: 0, room, plot: plot_of(role) })
  expect not done.has(places_after(number, [], steps).room_of(role))
}

test "after a step, the snoop and the magpie loiter in the nook" (number: PartyNumber) {
  role = each(Role.snoop, Role.magpie)
  step = Step { turn: 7, room: :library, plot: plot_of(role) }
  expect places_after(number, [], [step]).room_of(role) == Party(number).nook
}

test "a schemer who's found out goes where they would just after a step" (number: PartyNumber) {
  plot = each(Plot.bad_match, Plot.snooping, Plot.swapping)
  step = Step { turn: 7, room: :library, plot }
  expect places_after(number, [], found_out: [plot]) == places_after(number, [], [step])
}

test "the more lately a room was watched, the less often a schemer goes there" {
  var visits = [0; 6]
  for number in 1..=200 {
    places = places_after(number, [:music_room, :drawing_room, :library])
    for role in Role.all {
      if not role.is_sweetheart() { visits[Int(places.room_of(role))] += 1 }
    }
  }

  expect visits[0] == 0
  expect visits[1] < visits[2] < visits[3]
}

test "the README's example is scored as it says" {
  played = tour.after_turns(3)
  at_nine = Situation {
    party: played.party,
    turn: 3,
    watches: played.watches(),
    steps: played.steps,
    found_out: [],
  }

  expect Room.all.map(room => Int(played.party.whim(3, :snoop, room))) == [1, 0, 3, 2, 0, 0]
  expect Room.all.map(room => at_nine.appeal(:snoop, room, none)) == [3, -8, -9, 2, 0, 0]
  expect played.places().room_of(:snoop) == :library
}
