// The rules of a quiet word: when one may be had, how it's answered, and what follows from that.
part of evening

const words_per_evening = 2

// Whether there's a word to spare for the latest page that was played.
pub fn Evening.has_time_for_word(self) -> Bool {
  @words_left() > 0 and 1 <= @turn() < turn_count and @exchange_on(@turn() - 1) is none
}

pub fn Evening.can_take_aside(self, guest: Guest) -> Bool {
  scene = @scenes.last() else return false
  role = @party.role(guest)
  scene.places.room_of(role) == scene.watched and role != :heir and not @is_found_out(guest)
}

pub fn Evening.can_show(self, trace_number: Int) -> Bool {
  if not (1 <= trace_number <= @discoveries.size) { return false }
  plot = @plot_behind(trace_number)
  plot != :love_match and not @found_out().has(plot)
}

pub fn Evening.allows(self, word: Word) -> Bool {
  // These are the rules as README.md gives them.
  claim result
    == (word.turn + 1 == @scenes.size
      and word.turn + 1 <= 11
      and @exchanges.size < 2
      and @scenes[word.turn].places.room_of(@party.role(word.guest)) == @scenes[word.turn].watched
      and @party.role(word.guest) != :heir
      and 1 <= word.trace <= @discoveries.size
      and @steps[@discoveries[word.trace - 1].step_id].plot is :bad_match | :snooping | :swapping
      and every earlier in @exchanges {
        earlier.word.turn != word.turn
          and (earlier.confession is none or earlier.word.guest != word.guest)
          and earlier.confession != @steps[@discoveries[word.trace - 1].step_id].plot
      })

  word.turn + 1 == @turn()
    and @has_time_for_word()
    and @can_take_aside(word.guest)
    and @can_show(word.trace)
}

// Has a word on the latest page that was played, if it's allowed.
pub fn Evening.have_word(edit self, word: Word) {
  claim if (old self).allows(word) {
    @words() == (old self).words() + [word]
  } else {
    identical(self, old self)
  }

  // It changes nothing that has happened or been found.
  claim identical(self, Evening { ..old self, exchanges: @exchanges })

  if not @allows(word) { return }
  plot = @plot_behind(word.trace)
  owns_up = word.guest == @party.guest(plot.lead)
  @exchanges.push(Exchange { word, confession: if owns_up { plot } else { none } })
}

// The plot that left the trace with this number.
pub fn Evening.plot_behind(self, trace_number: Int) -> Plot {
  @steps[@discoveries[trace_number - 1].step_id].plot
}

pub fn Evening.words(self) -> List<Word> { @exchanges.map(exchange => exchange.word) }

pub fn Evening.words_left(self) -> Int { words_per_evening - @exchanges.size }

pub fn Evening.exchange_on(self, turn: Int) -> Exchange? {
  @exchanges.first_where(exchange => exchange.word.turn == turn)
}

// The guest who took offense at a word on the latest page that was played.
pub fn Evening.owed_apology(self) -> Guest? {
  exchange = try @exchange_on(@turn() - 1)
  if exchange.confession is none { exchange.word.guest } else { none }
}

// The plots that were confessed on earlier pages.
pub fn Evening.found_out_before(self, turn: Turn) -> List<Plot> {
  claim every plot: Plot {
    result.has(plot)
      == any exchange in @exchanges { exchange.confession == plot and exchange.word.turn < turn }
  }

  @exchanges.filter(exchange => exchange.word.turn < turn).filter_map(it => it.confession)
}

pub fn Evening.found_out(self) -> List<Plot> { @found_out_before(@turn()) }

pub fn Evening.owned_up_before(self, turn: Turn, guest: Guest) -> Bool {
  @exchanges.any(it => it.word.guest == guest and it.confession is not none and it.word.turn < turn)
}

pub fn Evening.is_found_out(self, guest: Guest) -> Bool { @owned_up_before(@turn(), guest) }
