// A quiet word, in which the chaperone takes a guest aside and shows them a trace. This is just
// what's saved and recorded of one, and its rules are in word_rules.stet.
import json { Json }
import ./house { Turn }
import ./party { Guest }
import ./plots { Plot }

// What the chaperone chooses. `trace` is a trace's number, under the name that saves have for it.
pub data Word { turn: Turn, guest: Guest, trace: Int }
pub Word is Json

// A word, and all that it tells the chaperone. A guest with nothing to confess is offended.
pub data Exchange { word: Word, confession: Plot? }
