// The narrator's words during the evening.
import ./briefing
import ../rules/bookmark { Mark }
import ../rules/comic { Panel }
import ../rules/evening { Evening }
import ../rules/house { Room, Turn, clock_time, turn_count }
import ../rules/party { Guest, Party }
import ../rules/traces { Trace }

// What's said on the page that's showing. `mark` is where a trace has been followed to, if one has.
pub fn speech(evening: Evening, turn: Turn, mark: Mark?) -> Text {
  if mark is some(followed) { return where_left(followed) }
  if evening.scenes.get(turn) is some(scene) {
    return report(comic.as_seen(evening, turn, scene.watched))
  }

  if evening.owed_apology() is some(guest) and evening.scenes.last() is some(latest) {
    return apology(evening.party, turn, guest, latest.watched)
  }

  prompt(evening.party, turn)
}

// What's said before a look. The opening and the closing ask for a room, if the lesson doesn't, so
// an apology has the lesson alone.
data Prompt { opening: Text = "", lesson: Text, closing: Text = "" }

// The first few pages teach the game, a rule at a time. The rest count the looks.
fn prompt_on(party: Party, turn: Turn) -> Prompt {
  heir = party.guest(:heir).first_name
  page = turn + 1
  match page {
    1 => Prompt {
      lesson: "You’re the chaperone, and someone here is after {heir}’s fortune. Choose a room to watch. Nobody misbehaves there, but the other five rooms are another matter.",
    }
    2 => Prompt {
      lesson: "Schemers avoid the rooms you’ve lately watched, which are marked with eyes. Follow the guests, or look for traces where they’ve just been.",
    }
    3 => Prompt { lesson: "{briefing.delay_rule} {briefing.delay_details}" }
    4 => Prompt {
      lesson: "A trace stays fresh for two turns. Find it by then, and you’ll know who was in the room.",
      closing: " Where next?",
    }
    5 => Prompt {
      lesson: "Who’s up to what? Note your suspicions below, and a badge will follow each guest around the house.",
      closing: " Then choose a room.",
    }
    6 => Prompt {
      lesson: "The sweethearts have a favorite nook. Watch it to clear everyone else out, then look away, and they’ll have it to themselves.",
    }
    _ if page == turn_count => Prompt {
      lesson: "There’s time for one last look before midnight.",
      closing: " Choose a room.",
    }
    else => Prompt {
      opening: "The guests drift about. Choose a room to watch. ",
      lesson: "You have {turn_count - turn} looks left.",
    }
  }
}

fn prompt(party: Party, turn: Turn) -> Text {
  said = prompt_on(party, turn)
  "{said.opening}{said.lesson}{said.closing}"
}

// This takes the prompt's place when there's no room to choose.
fn apology(party: Party, turn: Turn, offended: Guest, room: Room) -> Text {
  "You stay {room.place} to write {offended.first_name} an apology, so you can watch no other room. {prompt_on(party, turn).lesson}"
}

pub const first_chance = "Did someone here leave a trace? You can have a word."

// What the chaperone sees in the watched panel.
fn report(panel: Panel) -> Text {
  guests = panel.figures.map(figure => figure.guest)
  scene = match guests.size {
    0 => "There’s nobody {panel.room.place}."
    1 => "{names(guests)} is the picture of innocence."
    else => "{names(guests)} behave perfectly."
  }

  match panel.traces[..] {
    [] => "{scene} You find no new traces."
    [trace] => "{scene} But look! {describe(trace)}"
    else => "{scene} But look! You find {panel.traces.size} traces, and put them in your notebook."
  }
}

// This takes the report's place while a trace is being followed.
fn where_left(mark: Mark) -> Text {
  "Trace {mark.trace_number} was left {mark.room.place} at {clock_time(mark.turn)}."
}

pub fn describe(trace: Trace) -> Text {
  match trace.plot {
    :love_match if trace.left_on is none => "Two teacups, stone cold."
    :love_match => "Two teacups, still warm."
    :bad_match => "A chair, dragged out for a private word."
    :snooping => "A drawer, thoroughly rummaged."
    :swapping => "That’s {trace.room.decoy}, where {trace.room.treasure} should be."
  }
}

pub fn names(guests: [Guest]) -> Text {
  last = guests.last() else return "Nobody"
  if guests.size == 1 { return last.first_name }
  others = guests[..guests.size - 1].map(guest => "{guest.first_name}").join(", ")
  "{others} and {last.first_name}"
}

expect names([:dolly]) == "Dolly"
expect names([:bertie, :dolly, :ezra]) == "Bertie, Dolly and Ezra"
