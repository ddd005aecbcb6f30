// Only the player's choices are saved, so the page plays the evening again from them after each
// look or word. The proofs show that this always gives the same past.
import ./evening { Evening }
import ./house { Room }
import ./party { Party }
import ./words { Word }

// A word that the rules don't allow is left out.
pub fn replay(party: Party, watches: [Room], words: [Word] = []) -> Evening {
  // The evening has just these looks, in order, up to midnight.
  claim result.party == party
  claim result.watches() == watches[..min(watches.size, 12)]
  claim page_by_page(party, watches, words) == result
  claim if words.is_empty() { result.exchanges.is_empty() }

  var evening = Evening(party)
  for turn, room in watches {
    invariant page_by_page(party, watches[..turn], words) == evening

    evening.watch(room)
    if word_on(words, turn) is some(word) { evening.have_word(word) }
  }

  evening
}

// A claim can't call `watch` or `have_word`, which edit. The results are optional so that a proof
// needn't show that the calls return.
fn after_look(evening: Evening, room: Room) -> Evening? {
  var next = evening
  next.watch(room)
  next
}

pub fn after_word(evening: Evening, word: Word?) -> Evening? {
  var next = evening
  if word is some(had) { next.have_word(had) }
  next
}

fn word_on(words: [Word], turn: Int) -> Word? { words.first_where(word => word.turn == turn) }

spec fn page_by_page(party: Party, watches: [Room], words: [Word]) -> Evening? {
  latest = watches.last() else return Evening(party)
  turn = watches.size - 1
  looked = try after_look(try page_by_page(party, watches[..turn], words), latest)
  after_word(looked, word_on(words, turn))
}

// The longer play has the same looks and words as far as the shorter one goes, except that it may
// add a word on that one's last page.
pub spec fn plays_on(
  watches: [Room],
  words: [Word],
  more_watches: [Room],
  more_words: [Word],
) -> Bool {
  watches.is_prefix_of(more_watches)
    and words.is_prefix_of(more_words)
    and every word in words { word.turn < watches.size }
    and every index in words.size..more_words.size { more_words[index].turn + 1 >= watches.size }
}

// The page replays the whole evening after each look or word, and gets the same past again.
pub proof fn replay_keeps_the_past(
  party: Party,
  watches: [Room],
  words: [Word],
  more_watches: [Room],
  more_words: [Word],
) {
  require plays_on(watches, words, more_watches, more_words)

  claim if replay(party, watches, words) returns earlier
      and replay(party, more_watches, more_words) returns later {
    earlier.leads_to(later)
  }

  pages_keep_the_past(party, watches, words, more_watches, more_words)
}

proof fn pages_keep_the_past(
  party: Party,
  watches: [Room],
  words: [Word],
  more_watches: [Room],
  more_words: [Word],
) {
  require plays_on(watches, words, more_watches, more_words)

  claim if page_by_page(party, watches, words) is some(earlier)
      and page_by_page(party, more_watches, more_words) is some(later) {
    earlier.leads_to(later)
  }

  if watches.size < more_watches.size {
    pages_keep_the_past(party, watches, words, more_watches[..more_watches.size - 1], more_words)
  } else if watches.size > 0 {
    // The looks are the same, so the two can differ only by a word on the last page.
    later_words_wait(party, watches[..watches.size - 1], words, more_words)
  }
}

// Replaying with one more word, on the latest page, is the same as having that word now.
pub proof fn replay_adds_the_word(
  party: Party,
  watches: [Room],
  words: [Word],
  more_words: [Word],
) {
  require more_words.size == words.size + 1 and words.is_prefix_of(more_words)

  spec word = more_words[words.size]

  require word.turn + 1 == watches.size
  require every earlier in words { earlier.turn < word.turn }

  claim if replay(party, watches, words) returns before
      and replay(party, watches, more_words) returns after {
    after_word(before, word) == after
  }

  later_words_wait(party, watches[..word.turn], words, more_words)
  prove word_on(words, word.turn) is none
  prove word_on(more_words, word.turn) == word
}

// Words on later pages make no difference to these ones.
proof fn later_words_wait(party: Party, watches: [Room], words: [Word], more_words: [Word]) {
  require words.is_prefix_of(more_words)
  require every index in words.size..more_words.size { more_words[index].turn >= watches.size }

  claim page_by_page(party, watches, words) == page_by_page(party, watches, more_words)

  if watches.size > 0 {
    later_words_wait(party, watches[..watches.size - 1], words, more_words)
  }
}
