// Which page the player is reading, and which of its panels is marked as where a trace was left.
import ./evening { Evening }
import ./house { Room, Turn }
import ./traces

// The player turns back by a page's tab, or by following the trace with this number.
pub type Bookmark = present | page(Turn) | trace(Int)

// The panel where a trace was left.
pub data Mark { trace_number: Int, turn: Turn, room: Room }

pub fn Bookmark.mark(self, played: Evening) -> Mark? {
  // It's the page and room of the step that left the trace. A cold trace has to keep those secret.
  claim result == match self {
    :trace(number) if 1 <= number <= played.discoveries.size => {
      discovery = played.discoveries[number - 1]
      step = played.steps[discovery.step_id]
      if discovery.found_on <= step.turn + 2 {
        some(Mark { trace_number: number, turn: step.turn, room: step.room })
      } else {
        none
      }
    }
    else => none
  }

  // The player is never sent to a watched panel, or to the latest page, where they could play on.
  claim if result is some(mark) {
    mark.turn + 1 < played.scenes.size and played.scenes[mark.turn].watched != mark.room
  }

  :trace(number) = self else return none
  notebook = traces.found(played)
  trace = try notebook.get(number - 1)
  Mark { trace_number: number, turn: try trace.left_on, room: trace.room }
}

// `latest` is the page that the player has reached.
pub fn Bookmark.shown_turn(self, played: Evening, latest: Turn) -> Turn {
  claim result <= latest

  // A mark is never shown on any page but its own.
  claim if @mark(played) is some(mark) and latest + 1 >= played.scenes.size { result == mark.turn }

  wanted = if self is :page(turn) { turn } else { @mark(played)?.turn else latest }
  min(wanted, latest)
}
