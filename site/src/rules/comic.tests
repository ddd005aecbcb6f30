import ./tour

test "every room is open until one is watched, and then the rest are hidden" {
  played = tour.after_turns(2)
  expect Room.all.all(room => as_seen(played, 2, room).light == :open)
  expect Room.all.map(room => as_seen(played, 1, room).light)
    == [:hidden, :watched, :hidden, :hidden, :hidden, :hidden]
}

test "a decoy shows once it has been found, but in the reprint once it has been planted" {
  played = tour.after_turns(12)
  expect not as_seen(played, 5, :library).has_decoy
  expect as_seen(played, 6, :library).has_decoy and as_seen(played, 7, :library).has_decoy
  expect not reprinted(played, 3, :library).has_decoy
  expect reprinted(played, 4, :library).has_decoy
}

test "a printed step has its place in its plot, and the number of its trace if that was found" {
  played = tour.after_turns(12)
  expect reprinted(played, 3, :terrace).steps
    == [PrintedStep { id: 4, plot: :bad_match, place_in_plot: 1, trace_number: 3 }]
  expect reprinted(played, 7, :library).steps
    == [PrintedStep { id: 7, plot: :love_match, place_in_plot: 2, trace_number: none }]
}

test "the reprint says which plots the chaperone foiled" {
  played = tour.after_turns(12)
  expect reprinted(played, 0, :library).foiled == [:swapping]
  expect reprinted(played, 1, :drawing_room).foiled.is_empty()
  expect reprinted(played, 2, :music_room).foiled == [:bad_match, :swapping]
}
