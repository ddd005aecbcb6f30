import ./party { PartyNumber }
import ./tour

fn places_after(
  number: PartyNumber,
  watches: [Room],
  events: [Event] = [],
  found_out: [Plot] = [],
) -> Places {
  Situation { party: Party(number), turn: 8, watches, events, found_out }.places()
}

test "favor fades over three turns" {
  watches: List<Room> = [:library, :drawing_room, :music_room, :conservatory]
  expect Room.all.map(room => favor(watches, room)) == [0, 1, 2, 3, 0, 0]
  expect favor([], :library) == 0
  expect favor([:library, :library, :terrace], :library) == 2
}

test "the hunter follows the heir, and the sweethearts make for the nook" (number: PartyNumber) {
  places = places_after(number, [])
  expect places.room_of(:hunter) == places.room_of(:heir)
  expect places.room_of(:admirer) == Party(number).nook
  expect places.room_of(:beloved) == Party(number).nook
}

test "the snoop and the magpie go on to rooms that they haven't done" (number: PartyNumber) {
  role = each(Role.snoop, Role.magpie)
  done: List<Room> = [:library, :gallery, :terrace]
  events = done.map(room => Event { turn: 0, room, plot: plot_of(role) })
  expect not done.has(places_after(number, [], events).room_of(role))
}

test "after a step, the snoop and the magpie loiter in the nook" (number: PartyNumber) {
  role = each(Role.snoop, Role.magpie)
  step = Event { turn: 7, room: :library, plot: plot_of(role) }
  expect places_after(number, [], [step]).room_of(role) == Party(number).nook
}

test "a schemer who's found out goes where they would just after a step" (number: PartyNumber) {
  plot = each(Plot.bad_match, Plot.snooping, Plot.swapping)
  step = Event { turn: 7, room: :library, plot }
  expect places_after(number, [], found_out: [plot]) == places_after(number, [], [step])
}

test "the more lately a room was watched, the less often a schemer goes there" {
  var visits = [0; 6]
  for number in 1..=200 {
    places = places_after(number, [:music_room, :drawing_room, :library])
    for role in Role.all {
      if not role.is_sweetheart() { visits[Int(places.room_of(role))] += 1 }
    }
  }

  expect visits[0] == 0
  expect visits[1] < visits[2] < visits[3]
}

test "the README's example is scored as it says" {
  played = tour.after_turns(3)
  at_nine = Situation {
    party: played.party,
    turn: 3,
    watches: played.watches(),
    events: played.events,
    found_out: [],
  }

  expect Room.all.map(room => Int(played.party.whim(3, :snoop, room))) == [1, 0, 3, 2, 0, 0]
  expect Room.all.map(room => at_nine.appeal(:snoop, room, none)) == [3, -8, -9, 2, 0, 0]
  expect played.places().room_of(:snoop) == :library
}
