// A trace as the player knows it, with all that the notebook says of it.
import ./evening { Evening }
import ./house { Room, Turn }
import ./party { Guest, Party }
import ./plots { Places, Plot, Step }

// A trace that's older than this has gone cold, and can't be dated.
const turns_until_cold = 2

pub fn is_fresh(step: Step, turn: Turn) -> Bool { turn - step.turn <= turns_until_cold }

// Traces are numbered from 1 as they're found. The suspects are whoever was in the room when the
// trace was left, so a cold one has none.
pub data Trace {
  key number: Int,
  plot: Plot,
  room: Room,
  found_on: Turn,
  left_on: Turn?,
  suspects: List<Guest>,
}

// The guests come in alphabetical order, since the order of their roles would give them away.
pub fn guests_in(party: Party, places: Places, room: Room) -> List<Guest> {
  claim every guest: Guest {
    result.has(guest) == (places.room_of(party.role(guest)) == room)
  }

  claim every later in 1..result.size { Int(result[later - 1]) < Int(result[later]) }

  Guest.all.filter(guest => places.room_of(party.role(guest)) == room)
}

fn trace_at(evening: Evening, index: Size) -> Trace {
  discovery = evening.discoveries[index]
  step = evening.steps[discovery.step_id]
  can_be_dated = is_fresh(step, discovery.found_on)
  places = evening.scenes[step.turn].places
  Trace {
    number: index + 1,
    plot: step.plot,
    room: step.room,
    found_on: discovery.found_on,
    left_on: if can_be_dated { step.turn } else { none },
    suspects: if can_be_dated { guests_in(evening.party, places, step.room) } else { [] },
  }
}

pub fn found(evening: Evening) -> List<Trace> {
  claim result.size == evening.discoveries.size
  claim every index, discovery in evening.discoveries {
    result[index].number == index + 1
      and result[index].plot == evening.steps[discovery.step_id].plot
      and result[index].room == evening.steps[discovery.step_id].room
  }

  // A trace tells when it was left and who was there, just if it's found within two turns.
  claim every index, discovery in evening.discoveries {
    step = evening.steps[discovery.step_id]
    present = guests_in(evening.party, evening.scenes[step.turn].places, step.room)
    result[index].found_on == discovery.found_on
      and if discovery.found_on <= step.turn + 2 {
        result[index].left_on == step.turn and result[index].suspects == present
      } else {
        result[index].left_on is none and result[index].suspects.is_empty()
      }
  }

  List.filled_by(evening.discoveries.size, index => trace_at(evening, index))
}

// The notebook as it stood on one turn.
pub fn found_by(evening: Evening, turn: Turn) -> List<Trace> {
  found(evening).filter(trace => trace.found_on <= turn)
}

// The first trace of the sweethearts or of the snoop comes with a love note, which names the nook.
pub fn love_note(traces: [Trace]) -> Trace? {
  traces.first_where(trace => trace.plot == :love_match or trace.plot == :snooping)
}
