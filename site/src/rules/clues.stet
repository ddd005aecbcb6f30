// What the chaperone can tell from a trace.
import ./evening { Evening }
import ./house { Room, Turn }
import ./party { Guest, Party }
import ./plots { Places, Plot, Step }

// A trace that's older than this has gone cold, and can't be dated.
const turns_until_cold = 2

pub fn is_fresh(step: Step, turn: Turn) -> Bool { turn - step.turn <= turns_until_cold }

// Clues are numbered from 1 as they're found. The suspects are whoever was in the room when the
// trace was left, so a cold one has none.
pub data Clue {
  key number: Int,
  plot: Plot,
  room: Room,
  found_on: Turn,
  left_on: Turn?,
  suspects: List<Guest>,
}

// The guests come in alphabetical order, since the order of their roles would give them away.
pub fn guests_in(party: Party, places: Places, room: Room) -> List<Guest> {
  claim every guest: Guest {
    result.has(guest) == (places.room_of(party.role(guest)) == room)
  }

  claim every later in 1..result.size { Int(result[later - 1]) < Int(result[later]) }

  Guest.all.filter(guest => places.room_of(party.role(guest)) == room)
}

fn clue(evening: Evening, index: Size) -> Clue {
  trace = evening.traces[index]
  step = evening.steps[trace.step_id]
  can_be_dated = is_fresh(step, trace.found_on)
  places = evening.scenes[step.turn].places
  Clue {
    number: index + 1,
    plot: step.plot,
    room: step.room,
    found_on: trace.found_on,
    left_on: if can_be_dated { step.turn } else { none },
    suspects: if can_be_dated { guests_in(evening.party, places, step.room) } else { [] },
  }
}

pub fn found(evening: Evening) -> List<Clue> {
  claim result.size == evening.traces.size
  claim every index, trace in evening.traces {
    result[index].number == index + 1
      and result[index].plot == evening.steps[trace.step_id].plot
      and result[index].room == evening.steps[trace.step_id].room
  }

  // A trace tells when it was left and who was there, just if it's found within two turns.
  claim every index, trace in evening.traces {
    step = evening.steps[trace.step_id]
    present = guests_in(evening.party, evening.scenes[step.turn].places, step.room)
    result[index].found_on == trace.found_on
      and if trace.found_on <= step.turn + 2 {
        result[index].left_on == step.turn and result[index].suspects == present
      } else {
        result[index].left_on is none and result[index].suspects.is_empty()
      }
  }

  List.filled_by(evening.traces.size, index => clue(evening, index))
}

// The notebook as it stood on one turn.
pub fn found_by(evening: Evening, turn: Turn) -> List<Clue> {
  found(evening).filter(clue => clue.found_on <= turn)
}

// The first trace of the sweethearts or of the snoop comes with a love note, which names the nook.
pub fn love_note(clues: [Clue]) -> Clue? {
  clues.first_where(clue => clue.plot == :love_match or clue.plot == :snooping)
}
