// What the page offers for a quiet word. It all follows from word_rules.stet.
import ./clues { Clue }
import ./evening { Evening }
import ./party { Guest }
import ./replay { replay }
import ./words { Word }

// Who can be taken aside, and what they can be shown.
pub data Options { guests: List<Guest>, clues: List<Clue> }

// The options on the latest page that was played, or none if no word can be had there.
pub fn options(evening: Evening) -> Options? {
  // Every word that's allowed is offered, and no other.
  claim every word: Word {
    evening.allows(word)
      == (word.turn + 1 == evening.turn()
        and result is some(offered)
        and offered.guests.has(word.guest)
        and offered.clues.any(clue => clue.number == word.trace))
  }

  claim if result is some(offered) { offered.guests.size > 0 and offered.clues.size > 0 }

  if not evening.has_time_for_word() { return none }
  guests = Guest.all.filter(guest => evening.can_take_aside(guest))
  showable = clues.found(evening).filter(clue => evening.can_show(clue.number))
  if guests.is_empty() or showable.is_empty() { return none }
  Options { guests, clues: showable }
}

// Whether a word can be had on the latest page, and none could on any earlier one.
pub fn is_first_chance(evening: Evening) -> Bool {
  watches = evening.watches()
  options(evening) is not none
    and every looks in 1..watches.size { options(replay(evening.party, watches[..looks])) is none }
}
