// The evening that many tests use. At party 1, the chaperone tours the rooms in order, twice.
//
// Augusta and Dolly are the sweethearts, and their nook is the library. Bertie is after Farida's
// fortune, Cosmo is the snoop and Ezra is the magpie.
import random
import ./evening { Evening }
import ./house { Room }
import ./party { Guest, Party, PartyNumber }
import ./replay { replay }
import ./traces
import ./verdict
import ./words { Word }

// The tests give looks as the keys 1 to 6, and these are the tour's.
pub const keys = "123456123456"

pub fn rooms(looks: Str) -> List<Room> { looks.bytes.map(key => Room.all[key - '1']) }

pub fn keys_of(looks: [Room]) -> Text { looks.map(room => "{Int(room) + 1}").join("") }

// A word on a page, counting from 1 as the comic does.
pub fn word(page: Int, guest: Guest, trace_number: Int) -> Word {
  Word { turn: page - 1, guest, trace: trace_number }
}

pub fn after_keys(looks: Str, words: [Word] = [], party: PartyNumber = 1) -> Evening {
  replay(Party(party), rooms(looks), words)
}

// The tour's first few turns.
pub fn after_turns(turns: Size) -> Evening { after_keys(keys[..turns]) }

// If this changes, so does every saved evening and every shared link. The other tests' answers
// were worked out from it by hand.
test "the guests of party 1 go where they always have" {
  played = after_turns(12)
  rows = played.scenes.map(scene => {
    cells = Room.all.map(room => {
      guests = traces.guests_in(played.party, scene.places, room)
      guests.map(guest => "{guest.first_name.first_bytes(1)}").join("").pad_end(4)
    })

    cells.join("|")
  })

  expect rows == [
    "ACDE|BF  |    |    |    |    ",
    "AD  |B   |    |CF  |    |E   ",
    "AD  |    |BEF |    |C   |    ",
    "CD  |    |A   |    |E   |BF  ",
    "ACDE|    |    |    |BF  |    ",
    "ADE |    |    |    |    |BCF ",
    "ABDF|E   |C   |    |    |    ",
    "AD  |BCEF|    |    |    |    ",
    "AD  |    |E   |C   |BF  |    ",
    "D   |    |A   |E   |BC  |F   ",
    "ACD |    |    |    |BEF |    ",
    "AD  |CE  |    |    |    |BF  ",
  ]
}

// No claim says which cast, nook and whims a number gives, and saves of the other parties rely on
// those too.
test "the other parties go as they always have" {
  watches = after_turns(12).watches()
  var checksum = 0
  for number in 1..=500 {
    played = replay(Party(number), watches)
    for scene in played.scenes {
      for guest in Guest.all {
        room = scene.places.room_of(played.party.role(guest))
        checksum = (checksum * 7 + Int(room)) % 1_000_000_007
      }
    }
  }

  expect checksum == 392_805_634
}

// The checksum was taken before the game had quiet words.
test "with no words, every party has the moves, steps, traces and stars that it always had" {
  var dice = random.new(14), checksum = 0
  for number in 1..=500 {
    played = replay(Party(number), List.filled_by(12, _ => Room.all[dice.below(6)]))
    facts = played.scenes.flat_map(scene => scene.places.rooms.map(room => Int(room)))
      + played.steps.flat_map(step => [Int(step.turn), Int(step.room), Int(step.plot)])
      + played.discoveries.flat_map(discovery => [Int(discovery.step_id), Int(discovery.found_on)])
      + [Int(verdict.stars(played.steps))]
    for fact in facts { checksum = (checksum * 31 + fact) % 1_000_000_007 }
  }

  expect checksum == 705_592_769
}
