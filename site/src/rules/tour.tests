// The evening that many tests use. At party 1, the chaperone tours the rooms in order, twice.
//
// Augusta and Dolly are the sweethearts, and their nook is the library. Bertie is after Farida's
// fortune, Cosmo is the snoop and Ezra is the magpie.
import ./clues
import ./evening { Evening }
import ./house { Room }
import ./party { Party }

pub fn after_turns(turns: Size) -> Evening {
  evening.replay(Party(1), List.filled_by(turns, turn => Room.all[turn % 6]))
}

// If this changes, so does every saved evening and every shared link. The other tests' answers
// were worked out from it by hand.
test "the guests of party 1 go where they always have" {
  played = after_turns(12)
  rows = played.scenes.map(scene => {
    cells = Room.all.map(room => {
      guests = clues.guests_in(played.party, scene.places, room)
      guests.map(guest => "{guest.first_name.first_bytes(1)}").join("").pad_end(4)
    })

    cells.join("|")
  })

  expect rows == [
    "ACDE|BF  |    |    |    |    ",
    "AD  |B   |    |CF  |    |E   ",
    "AD  |    |BEF |    |C   |    ",
    "CD  |    |A   |    |E   |BF  ",
    "ACDE|    |    |    |BF  |    ",
    "ADE |    |    |    |    |BCF ",
    "ABDF|E   |C   |    |    |    ",
    "AD  |BCEF|    |    |    |    ",
    "AD  |    |E   |C   |BF  |    ",
    "D   |    |A   |E   |BC  |F   ",
    "ACD |    |    |    |BEF |    ",
    "AD  |CE  |    |    |    |BF  ",
  ]
}
