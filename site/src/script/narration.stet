// The narrator's words during the evening.
import ../rules/bookmark { Mark }
import ../rules/comic { Panel }
import ../rules/house { Room, Turn, clock_time, turn_count }
import ../rules/party { Guest, Party }
import ../rules/traces { Trace }

pub fn names(guests: [Guest]) -> Text {
  last = guests.last() else return "Nobody"
  if guests.size == 1 { return last.first_name }
  others = guests[..guests.size - 1].map(guest => "{guest.first_name}").join(", ")
  "{others} and {last.first_name}"
}

// The first few pages teach the game, a rule at a time. The rest count the looks.
fn lesson(party: Party, turn: Turn) -> Text {
  heir = party.guest(:heir).first_name
  match turn {
    0 => "You’re the chaperone, and someone here is after {heir}’s fortune. Choose a room to watch. Nobody misbehaves there, but the other five rooms are another matter."
    1 => "Schemers avoid the rooms you’ve lately watched, which are marked with eyes. Follow the guests, or look for traces where they’ve just been."
    2 => "A look only delays a plot. A schemer who’s interrupted tries again on the next turn. One who has taken a step lies low for a turn, but still takes another if the chance comes."
    3 => "A trace stays fresh for two turns. Find it by then, and you’ll know who was in the room."
    4 => "Who’s up to what? Note your suspicions below, and a badge will follow each guest around the house."
    5 => "The sweethearts have a favorite nook. Watch it to clear everyone else out, then look away, and they’ll have it to themselves."
    _ if turn == turn_count - 1 => "There’s time for one last look before midnight."
    else => "You have {turn_count - turn} looks left."
  }
}

pub fn prompt(party: Party, turn: Turn) -> Text {
  taught = lesson(party, turn)
  match turn {
    0..=2 | 5 => taught
    3 => "{taught} Where next?"
    4 => "{taught} Then choose a room."
    _ if turn == turn_count - 1 => "{taught} Choose a room."
    else => "The guests drift about. Choose a room to watch. {taught}"
  }
}

// This takes the prompt's place when there's no room to choose.
pub fn apology(party: Party, turn: Turn, offended: Guest, room: Room) -> Text {
  "You stay {room.place} to write {offended.first_name} an apology, so you can watch no other room. {lesson(party, turn)}"
}

pub const first_chance = "Did someone here leave a trace? You can have a word."

// What the chaperone sees in the watched panel.
pub fn report(panel: Panel) -> Text {
  guests = panel.figures.map(figure => figure.guest)
  scene = match guests.size {
    0 => "There’s nobody {panel.room.place}."
    1 => "{names(guests)} is the picture of innocence."
    else => "{names(guests)} behave perfectly."
  }

  match panel.traces[..] {
    [] => "{scene} You find no new traces."
    [trace] => "{scene} But look! {describe(trace)}"
    else => "{scene} But look! You find {panel.traces.size} traces, and put them in your notebook."
  }
}

// This takes the report's place while a trace is being followed.
pub fn where_left(mark: Mark) -> Text {
  "Trace {mark.trace_number} was left {mark.room.place} at {clock_time(mark.turn)}."
}

pub fn describe(trace: Trace) -> Text {
  match trace.plot {
    :love_match if trace.left_on is none => "Two teacups, stone cold."
    :love_match => "Two teacups, still warm."
    :bad_match => "A chair, dragged out for a private word."
    :snooping => "A drawer, thoroughly rummaged."
    :swapping => "That’s {trace.room.decoy}, where {trace.room.treasure} should be."
  }
}

expect names([:dolly]) == "Dolly"
expect names([:bertie, :dolly, :ezra]) == "Bertie, Dolly and Ezra"
