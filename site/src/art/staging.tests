import ../rules/house { Room }
import ../rules/tour

fn staged(room: Room) -> List<(Guest, Pose, Bool)> {
  actors(comic.reprinted(tour.after_turns(12), 8, room))
    .map(it => (it.guest, it.pose, it.faces_left))
}

test "couples face each other, and the snoop faces the cabinet" {
  expect staged(:library) == [(:augusta, :smitten, false), (:dolly, :smitten, true)]
  expect staged(:gallery) == [(:bertie, :wooing, false), (:farida, :flattered, true)]
  expect staged(:conservatory) == [(:cosmo, :peering, false)]
}
