// A quiet word, in which the chaperone takes a guest aside and shows them a trace.
import json { Json }
import ./clues { Clue }
import ./evening { Evening }
import ./house { Turn }
import ./party { Guest }
import ./plots { Plot }

pub const words_per_evening = 2

// What the chaperone chooses. `trace` is the trace's number in the notebook.
pub data Word { turn: Turn, guest: Guest, trace: Int }
pub Word is Json

// A word, and all that it tells the chaperone. A guest with nothing to confess is offended.
pub data Exchange { word: Word, confession: Plot? }

// Who can be taken aside, and what they can be shown.
pub data Options { guests: List<Guest>, clues: List<Clue> }

// The options on the latest page that was played, or none if no word can be had there.
pub fn options(evening: Evening) -> Options? {
  // Every word that's allowed is offered, and no other.
  claim every word: Word {
    evening.allows(word)
      == (word.turn + 1 == evening.turn()
        and result is some(offered)
        and offered.guests.has(word.guest)
        and offered.clues.any(clue => clue.number == word.trace))
  }

  claim if result is some(offered) { offered.guests.size > 0 and offered.clues.size > 0 }

  if not evening.has_time_for_word() { return none }
  guests = Guest.all.filter(guest => evening.can_take_aside(guest))
  showable = clues.found(evening).filter(clue => evening.can_show(clue.number))
  if guests.is_empty() or showable.is_empty() { return none }
  Options { guests, clues: showable }
}

// Whether a word can be had on the latest page, and none could on any earlier one.
pub fn is_first_chance(played: Evening) -> Bool {
  watches = played.watches()
  options(played) is not none and every looks in 1..watches.size {
    options(evening.replay(played.party, watches[..looks])) is none
  }
}
