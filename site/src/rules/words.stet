// A quiet word, in which the chaperone takes a guest aside and shows them a trace.
import json { Json }
import ./house { Turn }
import ./party { Guest }
import ./plots { Plot }

pub const words_per_evening = 2

// What the chaperone chooses. `trace` is the trace's number in the notebook.
pub data Word { turn: Turn, guest: Guest, trace: Int }
pub Word is Json

// A word, and all that it tells the chaperone. A guest with nothing to confess is offended.
pub data Exchange { word: Word, confession: Plot? }
