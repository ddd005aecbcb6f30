// The record of one evening. Only `watch` and `have_word` can add to it, so its claims hold
// whatever the page does.
import ./house { Room, Turn, turn_count }
import ./movement { Situation }
import ./party { Guest, Party, Role }
import ./plots { Event, Places, Plot, plot_of, secret_step }
import ./words { Exchange, Word, words_per_evening }

// One turn that has been played.
pub data Scene { places: Places, watched: Room }

// Something that the chaperone found. `event` is the index of the event that left it.
pub data Trace { event: Size, found_on: Turn }

pub type Evening {
  pub readonly party: Party,
  pub readonly scenes: List<Scene> = [],
  pub readonly events: List<Event> = [],
  pub readonly traces: List<Trace> = [],
  pub readonly exchanges: List<Exchange> = [],
}
  claim @scenes.size <= turn_count
  // No secret step happens in the watched room.
  claim every event in @events {
    event.turn < @scenes.size and event.room != @scenes[event.turn].watched
  }
  // Everyone who takes part in a step is in its room, so a watched guest can't act from afar.
  claim every event in @events {
    every role: Role {
      plot_of(role) != event.plot or @scenes[event.turn].places.room_of(role) == event.room
    }
  }
  // Every trace was left by a recorded event, on an earlier turn, in the room where it was found.
  claim every trace in @traces {
    trace.event < @events.size
      and @events[trace.event].turn < trace.found_on < @scenes.size
      and @events[trace.event].room == @scenes[trace.found_on].watched
  }
  // No event leaves two traces.
  claim every later in 0..@traces.size {
    every earlier in 0..later { @traces[earlier].event != @traces[later].event }
  }
  // There are two words at most, one to a page, on pages 1 to 11.
  claim @exchanges.size <= 2
  claim every later in 0..@exchanges.size {
    every earlier in 0..later { @exchanges[earlier].word.turn < @exchanges[later].word.turn }
  }
  claim every exchange in @exchanges { exchange.word.turn < min(@scenes.size, 11) }
  // A guest owns up just when they left the trace that they're shown.
  claim every exchange in @exchanges {
    1 <= exchange.word.trace <= @traces.size and {
      plot = @events[@traces[exchange.word.trace - 1].event].plot
      exchange.confession
        == if exchange.word.guest == @party.guest(plot.lead) { some(plot) } else { none }
    }
  }
  // Once they have, their plot never takes another step.
  claim every exchange in @exchanges {
    every event in @events {
      exchange.confession != event.plot or event.turn <= exchange.word.turn
    }
  }
  // Nothing rewrites the past, including a method that's added later.
  claim every method { (old self).leads_to(self) }

// The later record has all of this one, and adds nothing to the turns that this one has played,
// except perhaps a word on the latest.
pub spec fn Evening.leads_to(self, later: Evening) -> Bool {
  later.party == @party
    and @scenes.is_prefix_of(later.scenes)
    and @events.is_prefix_of(later.events)
    and @traces.is_prefix_of(later.traces)
    and @exchanges.is_prefix_of(later.exchanges)
    and every index in @exchanges.size..later.exchanges.size {
      later.exchanges[index].word.turn + 1 >= @scenes.size
    }
    and every id in @events.size..later.events.size { later.events[id].turn >= @scenes.size }
    and every index in @traces.size..later.traces.size {
      later.traces[index].found_on >= @scenes.size
    }
}

pub fn Evening.new(party: Party) -> Evening { Evening { party } }

// The turn that's waiting to be played.
pub fn Evening.turn(self) -> Turn { @scenes.size }

pub fn Evening.is_over(self) -> Bool { @scenes.size == turn_count }

pub fn Evening.watches(self) -> List<Room> {
  claim result.size == @scenes.size
  claim every turn, scene in @scenes { result[turn] == scene.watched }

  @scenes.map(scene => scene.watched)
}

pub fn Evening.words(self) -> List<Word> { @exchanges.map(exchange => exchange.word) }

pub fn Evening.words_left(self) -> Int { words_per_evening - @exchanges.size }

pub fn Evening.exchange_on(self, turn: Int) -> Exchange? {
  @exchanges.first_where(exchange => exchange.word.turn == turn)
}

// The plots that were confessed on earlier pages.
pub fn Evening.found_out_before(self, turn: Turn) -> List<Plot> {
  claim every plot: Plot {
    result.has(plot)
      == any exchange in @exchanges { exchange.confession == plot and exchange.word.turn < turn }
  }

  @exchanges.filter(exchange => exchange.word.turn < turn).filter_map(it => it.confession)
}

pub fn Evening.found_out(self) -> List<Plot> { @found_out_before(@turn()) }

pub fn Evening.owned_up_before(self, turn: Turn, guest: Guest) -> Bool {
  @exchanges.any(it => it.word.guest == guest and it.confession is not none and it.word.turn < turn)
}

pub fn Evening.is_found_out(self, guest: Guest) -> Bool { @owned_up_before(@turn(), guest) }

// Where the guests have gone for the turn that's waiting to be played.
pub fn Evening.places(self) -> Places {
  // Each goes to the room that scores best, given the looks, steps and confessions so far.
  spec so_far = Situation {
    party: @party,
    turn: @scenes.size,
    watches: @watches(),
    events: @events,
    found_out: @found_out(),
  }

  claim every role: Role {
    so_far.is_best(role, result.room_of(role), result.room_of(:heir))
  }

  // Only the sweethearts enter the room that was just watched, and both do if it's their nook.
  claim if @scenes.last() is some(latest) {
    every role: Role {
      if role.is_sweetheart() {
        latest.watched != @party.nook or result.room_of(role) == @party.nook
      } else {
        result.room_of(role) != latest.watched
      }
    }
  }

  Situation {
    party: @party,
    turn: @turn(),
    watches: @watches(),
    events: @events,
    found_out: @found_out(),
  }.places()
}

// The guest who took offense at a word on the latest page that was played.
pub fn Evening.owed_apology(self) -> Guest? {
  exchange = try @exchange_on(@turn() - 1)
  if exchange.confession is none { exchange.word.guest } else { none }
}

pub fn Evening.can_watch(self, room: Room) -> Bool {
  // Only midnight and an apology keep the chaperone from a room.
  claim result
    == (@scenes.size < 12 and every exchange in @exchanges {
      exchange.word.turn + 1 < @scenes.size
        or exchange.confession is not none
        or @scenes[exchange.word.turn].watched == room
    })

  not @is_over() and (@owed_apology() is none or @scenes.last()?.watched == room)
}

// Plays one turn. After midnight it does nothing.
pub fn Evening.watch(edit self, room: Room) {
  claim if (old self).is_over() {
    identical(self, old self)
  } else {
    @scenes == old @scenes + [Scene { places: (old self).places(), watched: room }]
  }

  // The record only grows, by this turn's steps.
  claim (old self).is_over()
    or @events
      == old @events + secret_steps(
        (old self).turn(),
        (old self).places(),
        room,
        old @events,
        (old self).found_out(),
      )
  claim @exchanges == old @exchanges

  // Nothing that has happened in the room is overlooked, and nothing that was found is forgotten.
  claim (old self).is_over() or every id in 0..@events.size {
    @events[id].room != room or @traces.any(trace => trace.event == id)
  }

  claim @traces.size >= old @traces.size and @traces[..old @traces.size] == old @traces

  if @is_over() { return }
  turn = @turn()
  places = @places()
  steps = secret_steps(turn, places, room, @events, @found_out())
  @scenes.push(Scene { places, watched: room })
  for id, event in @events {
    // The proof is much slower without this.
    invariant every done in 0..id {
      @events[done].room != room or @traces.any(trace => trace.event == done)
    }

    if event.room == room and not @traces.any(trace => trace.event == id) {
      @traces.push(Trace { event: id, found_on: turn })
    }
  }

  @events.extend(steps)
}

fn secret_steps(
  turn: Turn,
  places: Places,
  watched: Room,
  events: [Event],
  found_out: [Plot],
) -> List<Event> {
  // Every plot that's ready does advance, if it's anywhere else.
  claim every plot: Plot {
    result.any(event => event.plot == plot)
      == (plots.is_ready(plot, places, events, found_out) and places.room_of(plot.lead) != watched)
  }

  // No plot takes two steps in a turn.
  claim every plot: Plot { result.count(event => event.plot == plot) <= 1 }

  Plot.all.filter_map(plot => secret_step(plot, turn, places, watched, events, found_out))
}

// The plot that left the trace with this number.
pub fn Evening.plot_behind(self, trace: Int) -> Plot { @events[@traces[trace - 1].event].plot }

// Whether there's a word to spare for the latest page that was played.
pub fn Evening.has_time_for_word(self) -> Bool {
  @words_left() > 0 and 1 <= @turn() < turn_count and @exchange_on(@turn() - 1) is none
}

pub fn Evening.can_take_aside(self, guest: Guest) -> Bool {
  scene = @scenes.last() else return false
  role = @party.role(guest)
  scene.places.room_of(role) == scene.watched and role != :heir and not @is_found_out(guest)
}

pub fn Evening.can_show(self, trace: Int) -> Bool {
  if not (1 <= trace <= @traces.size) { return false }
  plot = @plot_behind(trace)
  plot != :love_match and not @found_out().has(plot)
}

pub fn Evening.allows(self, word: Word) -> Bool {
  // These are the rules as README.md gives them.
  claim result
    == (word.turn + 1 == @scenes.size
      and word.turn + 1 <= 11
      and @exchanges.size < 2
      and @scenes[word.turn].places.room_of(@party.role(word.guest)) == @scenes[word.turn].watched
      and @party.role(word.guest) != :heir
      and 1 <= word.trace <= @traces.size
      and @events[@traces[word.trace - 1].event].plot is :bad_match | :snooping | :swapping
      and every earlier in @exchanges {
        earlier.word.turn != word.turn
          and (earlier.confession is none or earlier.word.guest != word.guest)
          and earlier.confession != @events[@traces[word.trace - 1].event].plot
      })

  word.turn + 1 == @turn()
    and @has_time_for_word()
    and @can_take_aside(word.guest)
    and @can_show(word.trace)
}

// Has a word on the latest page that was played, if it's allowed.
pub fn Evening.have_word(edit self, word: Word) {
  claim if (old self).allows(word) {
    @words() == (old self).words() + [word]
  } else {
    identical(self, old self)
  }

  // It changes nothing that has happened or been found.
  claim identical(self, Evening { ..old self, exchanges: @exchanges })

  if not @allows(word) { return }
  plot = @plot_behind(word.trace)
  owns_up = word.guest == @party.guest(plot.lead)
  @exchanges.push(Exchange { word, confession: if owns_up { plot } else { none } })
}

// A claim can't call `watch` or `have_word`, which edit. The results are optional so that a proof
// needn't show that the calls return.
fn after_look(evening: Evening, room: Room) -> Evening? {
  var next = evening
  next.watch(room)
  next
}

pub fn after_word(evening: Evening, word: Word?) -> Evening? {
  var next = evening
  if word is some(had) { next.have_word(had) }
  next
}

fn word_on(words: [Word], turn: Int) -> Word? { words.first_where(word => word.turn == turn) }

spec fn page_by_page(party: Party, watches: [Room], words: [Word]) -> Evening? {
  latest = watches.last() else return Evening(party)
  turn = watches.size - 1
  looked = try after_look(try page_by_page(party, watches[..turn], words), latest)
  after_word(looked, word_on(words, turn))
}

// A word that the rules don't allow is left out.
pub fn replay(party: Party, watches: [Room], words: [Word] = []) -> Evening {
  // The evening has just these looks, in order, up to midnight.
  claim result.party == party
  claim result.watches() == watches[..min(watches.size, 12)]
  claim page_by_page(party, watches, words) == result
  claim if words.is_empty() { result.exchanges.is_empty() }

  var evening = Evening(party)
  for turn, room in watches {
    invariant page_by_page(party, watches[..turn], words) == evening

    evening.watch(room)
    if word_on(words, turn) is some(word) { evening.have_word(word) }
  }

  evening
}

// The longer play has the same looks and words as far as the shorter one goes, except that it may
// add a word on that one's last page.
pub spec fn plays_on(
  watches: [Room],
  words: [Word],
  more_watches: [Room],
  more_words: [Word],
) -> Bool {
  watches.is_prefix_of(more_watches)
    and words.is_prefix_of(more_words)
    and every word in words { word.turn < watches.size }
    and every index in words.size..more_words.size { more_words[index].turn + 1 >= watches.size }
}

// The page replays the whole evening after each look or word, and gets the same past again.
pub proof fn replay_keeps_the_past(
  party: Party,
  watches: [Room],
  words: [Word],
  more_watches: [Room],
  more_words: [Word],
) {
  require plays_on(watches, words, more_watches, more_words)

  claim if replay(party, watches, words) returns earlier
      and replay(party, more_watches, more_words) returns later {
    earlier.leads_to(later)
  }

  pages_keep_the_past(party, watches, words, more_watches, more_words)
}

proof fn pages_keep_the_past(
  party: Party,
  watches: [Room],
  words: [Word],
  more_watches: [Room],
  more_words: [Word],
) {
  require plays_on(watches, words, more_watches, more_words)

  claim if page_by_page(party, watches, words) is some(earlier)
      and page_by_page(party, more_watches, more_words) is some(later) {
    earlier.leads_to(later)
  }

  if watches.size < more_watches.size {
    pages_keep_the_past(party, watches, words, more_watches[..more_watches.size - 1], more_words)
  } else if watches.size > 0 {
    // The looks are the same, so the two can differ only by a word on the last page.
    later_words_wait(party, watches[..watches.size - 1], words, more_words)
  }
}

// Replaying with one more word, on the latest page, is the same as having that word now.
pub proof fn replay_adds_the_word(
  party: Party,
  watches: [Room],
  words: [Word],
  more_words: [Word],
) {
  require more_words.size == words.size + 1 and words.is_prefix_of(more_words)

  spec word = more_words[words.size]

  require word.turn + 1 == watches.size
  require every earlier in words { earlier.turn < word.turn }

  claim if replay(party, watches, words) returns before
      and replay(party, watches, more_words) returns after {
    after_word(before, word) == after
  }

  later_words_wait(party, watches[..word.turn], words, more_words)
  prove word_on(words, word.turn) is none
  prove word_on(more_words, word.turn) == word
}

// Words on later pages make no difference to these ones.
proof fn later_words_wait(party: Party, watches: [Room], words: [Word], more_words: [Word]) {
  require words.is_prefix_of(more_words)
  require every index in words.size..more_words.size { more_words[index].turn >= watches.size }

  claim page_by_page(party, watches, words) == page_by_page(party, watches, more_words)

  if watches.size > 0 {
    later_words_wait(party, watches[..watches.size - 1], words, more_words)
  }
}
