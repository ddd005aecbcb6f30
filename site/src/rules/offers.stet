// What the page offers for a quiet word. It all follows from word_rules.stet.
import ./evening { Evening }
import ./party { Guest }
import ./replay { replay }
import ./traces { Trace }
import ./words { Word }

// Who can be taken aside, and what they can be shown.
pub data Options { guests: List<Guest>, traces: List<Trace> }

// The options on the latest page that was played, or none if no word can be had there.
pub fn options(evening: Evening) -> Options? {
  // Every word that's allowed is offered, and no other.
  claim every word: Word {
    evening.allows(word)
      == (word.turn + 1 == evening.turn()
        and result is some(offered)
        and offered.guests.has(word.guest)
        and offered.traces.any(trace => trace.number == word.trace))
  }

  claim if result is some(offered) { offered.guests.size > 0 and offered.traces.size > 0 }

  if not evening.has_time_for_word() { return none }
  guests = Guest.all.filter(guest => evening.can_take_aside(guest))
  showable = traces.found(evening).filter(trace => evening.can_show(trace.number))
  if guests.is_empty() or showable.is_empty() { return none }
  Options { guests, traces: showable }
}

// Whether a word can be had on the latest page, and none could on any earlier one.
pub fn is_first_chance(evening: Evening) -> Bool {
  watches = evening.watches()
  options(evening) is not none
    and every looks in 1..watches.size { options(replay(evening.party, watches[..looks])) is none }
}
