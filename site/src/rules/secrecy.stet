// Proofs that a page of the comic shows only what the player knew by then.
import ./bookmark { Bookmark }
import ./comic { as_seen }
import ./evening { Evening }
import ./house { Room, Turn }
import ./party { Guest, Party }
import ./plots { Places }
import ./replay { after_word, replay_keeps_the_past }
import ./session { Session }
import ./traces
import ./words { Word }

spec fn whereabouts(evening: Evening, turn: Int, guest: Guest) -> Room {
  places = evening.scenes.get(turn)?.places else evening.places()
  places.room_of(evening.party.role(guest))
}

// Up to this page, the player has looked in the same rooms, seen the same guests come and go, and
// made the same notes. The roles, the secret steps and a nook that no note names may all differ.
spec fn look_alike(one: Evening, other: Evening, turn: Turn) -> Bool {
  notes = traces.found_by(one, turn)
  notes == traces.found_by(other, turn)
    and (traces.love_note(notes) is none or one.party.nook == other.party.nook)
    and every page in 0..=turn {
      one.scenes.get(page)?.watched == other.scenes.get(page)?.watched and every guest: Guest {
        whereabouts(one, page, guest) == whereabouts(other, page, guest)
      }
    }
}

proof fn same_company(
  party: Party,
  places: Places,
  other_party: Party,
  other_places: Places,
  room: Room,
) {
  require every guest: Guest {
    places.room_of(party.role(guest)) == other_places.room_of(other_party.role(guest))
  }

  claim traces.guests_in(party, places, room) == traces.guests_in(other_party, other_places, room)
}

// No part of a panel can tell such evenings apart, including a field that's added later.
pub proof fn panel_keeps_the_secrets(one: Evening, other: Evening, turn: Turn, room: Room) {
  require turn <= one.scenes.size and turn <= other.scenes.size
  require look_alike(one, other, turn)

  claim as_seen(one, turn, room) == as_seen(other, turn, room)

  prove one.watches()[..turn] == other.watches()[..turn]
  prove every guest: Guest {
    whereabouts(one, turn, guest) == whereabouts(other, turn, guest)
  }

  prove every guest: Guest {
    turn == 0 or whereabouts(one, turn - 1, guest) == whereabouts(other, turn - 1, guest)
  }

  same_company(
    one.party,
    one.scenes.get(turn)?.places else one.places(),
    other.party,
    other.scenes.get(turn)?.places else other.places(),
    room,
  )
  spec panel = as_seen(one, turn, room)
  spec twin = as_seen(other, turn, room)
  prove panel.traces == twin.traces
  prove panel.figures.size == twin.figures.size
  prove every slot in 0..panel.figures.size { panel.figures[slot] == twin.figures[slot] }
}

// Following a trace tells the player nothing that isn't already in their notebook.
pub proof fn mark_keeps_the_secrets(one: Evening, other: Evening, followed: Bookmark) {
  require traces.found(one) == traces.found(other)

  claim followed.mark(one) == followed.mark(other)
}

// If the player knows the same of two evenings, a word is allowed in both or in neither. Its
// answers then differ only if the guest left the trace in one and not in the other.
pub proof fn word_keeps_the_secrets(one: Evening, other: Evening, word: Word) {
  require one.scenes.size == word.turn + 1 and other.scenes.size == word.turn + 1
  require look_alike(one, other, word.turn) and one.exchanges == other.exchanges
  require (one.party.role(word.guest) == :heir) == (other.party.role(word.guest) == :heir)

  claim one.allows(word) == other.allows(word)
  claim if after_word(one, word) is some(told) and after_word(other, word) is some(twin) {
    not one.allows(word)
      or left_it(one, word) != left_it(other, word)
      or told.exchanges == twin.exchanges
  }

  prove traces.found_by(one, word.turn) == traces.found(one)
  prove traces.found_by(other, word.turn) == traces.found(other)
}

spec fn left_it(played: Evening, word: Word) -> Bool {
  played.discoveries.get(word.trace - 1) is some(discovery)
    and word.guest == played.party.guest(played.steps[discovery.step_id].plot.lead)
}

proof fn notes_stay(earlier: Evening, later: Evening, turn: Turn) {
  require earlier.leads_to(later) and turn < earlier.scenes.size

  claim traces.found_by(earlier, turn) == traces.found_by(later, turn)

  spec before = traces.found(earlier)
  spec after = traces.found(later)
  prove after == before + after[before.size..]
}

proof fn played_page_stays(earlier: Evening, later: Evening, turn: Turn, room: Room) {
  require earlier.leads_to(later) and turn < earlier.scenes.size

  claim as_seen(earlier, turn, room) == as_seen(later, turn, room)

  notes_stay(earlier, later, turn)

  // Up to this page, the two evenings look alike.
  panel_keeps_the_secrets(earlier, later, turn, room)
}

// A later look or word leaves every page that has been played as it was, though the page replays it
// all.
pub proof fn earlier_pages_stay(earlier: Session, later: Session, turn: Turn, room: Room) {
  require earlier.number == later.number and earlier.watches.is_prefix_of(later.watches)
  require earlier.words.is_prefix_of(later.words)
  require every word in later.words[earlier.words.size..] { word.turn + 1 >= earlier.watches.size }
  require turn < earlier.watches.size

  claim as_seen(earlier.evening(), turn, room) == as_seen(later.evening(), turn, room)

  replay_keeps_the_past(
    Party(earlier.number),
    earlier.watches,
    earlier.words,
    later.watches,
    later.words,
  )
  played_page_stays(earlier.evening(), later.evening(), turn, room)
}
