// Every plot has what it needs here. The magpie's cover is the hunter and the heir.
const busy = Places { rooms: [:terrace, :terrace, :gallery, :gallery, :library, :gallery] }

fn moved(role: Role, room: Room) -> Places {
  var places = busy
  places.rooms[Int(role)] = room
  places
}

fn advancing(places: Places, watched: Room, steps: [Step] = []) -> List<Plot> {
  Plot.all.filter(plot => secret_step(plot, 6, places, watched, steps, []) is not none)
}

test "watching a room stops every plot in it, and no other" {
  expect advancing(busy, :music_room) == [:love_match, :bad_match, :snooping, :swapping]
  expect advancing(busy, :gallery) == [:love_match, :snooping]
  expect advancing(busy, :terrace) == [:bad_match, :snooping, :swapping]
}

test "the sweethearts must be together, and alone" {
  expect not is_ready(:love_match, moved(:snoop, :terrace), [], [])
  expect not is_ready(:love_match, moved(:admirer, :library), [], [])
}

test "the hunter needs the heir, the snoop needs solitude and the magpie needs company" {
  expect not is_ready(:bad_match, moved(:heir, :music_room), [], [])
  expect not is_ready(:snooping, moved(:heir, :library), [], [])
  expect not is_ready(:swapping, moved(:magpie, :music_room), [], [])
  expect is_ready(:swapping, moved(:magpie, :library), [], [])
}

test "a room can be searched once, and robbed once" {
  expect not is_ready(:snooping, busy, [Step { turn: 0, room: :library, plot: :snooping }], [])
  expect is_ready(:snooping, busy, [Step { turn: 0, room: :library, plot: :swapping }], [])
  expect not is_ready(:swapping, busy, [Step { turn: 0, room: :gallery, plot: :swapping }], [])
  expect is_ready(:swapping, busy, [Step { turn: 0, room: :library, plot: :swapping }], [])
}

test "a plot stops at its goal" {
  step = Step { turn: 0, room: :gallery, plot: :bad_match }
  expect is_ready(:bad_match, busy, List.filled(4, step), [])
  expect not is_ready(:bad_match, busy, List.filled(5, step), [])
}

test "a plot that's found out stops, and the others go on" {
  expect Plot.all.filter(plot => is_ready(plot, busy, [], [:bad_match, :snooping]))
    == [:love_match, :swapping]
}
