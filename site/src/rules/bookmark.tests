import ./tour

test "a fresh trace leads to the panel where it was left, and a cold one leads nowhere" {
  played = tour.after_turns(7)
  marks = List.filled_by(6, index => Bookmark.trace(index + 1).mark(played))
  expect marks.map(mark => mark?.turn) == [0, 2, 3, none, none, 4]
  expect marks.filter_map(mark => mark?.room) == [:drawing_room, :gallery, :terrace, :library]
}

test "a trace that's cold or not yet found leaves the player on the latest page" {
  bookmark = Bookmark.trace(each(0, 4, 5, 7))
  played = tour.after_turns(7)
  expect bookmark.mark(played) is none and bookmark.shown_turn(played, 6) == 6
}

test "a page that's chosen by its tab has no mark" {
  played = tour.after_turns(7)
  expect Bookmark.page(2).mark(played) is none and Bookmark.page(2).shown_turn(played, 6) == 2
}
