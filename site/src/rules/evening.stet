// The record of one evening, and what a look adds to it. Only `watch`, and `have_word` in
// word_rules.stet, can add to the record, so its claims hold whatever the page does.
import ./house { Room, Turn, turn_count }
import ./movement { Situation }
import ./party { Guest, Party, Role }
import ./plots { Places, Plot, Step, plot_of, secret_step }
import ./words { Exchange, Word }

part word_rules

// One turn that has been played.
pub data Scene { places: Places, watched: Room }

// The chaperone found the trace of the step with this index. That names the step, so it's a secret,
// and traces.stet works out what the player may be told. Trace 1 is the first discovery.
pub data Discovery { step_id: Size, found_on: Turn }

pub type Evening {
  pub readonly party: Party,
  pub readonly scenes: List<Scene> = [],
  pub readonly steps: List<Step> = [],
  pub readonly discoveries: List<Discovery> = [],
  pub readonly exchanges: List<Exchange> = [],
}
  claim @scenes.size <= turn_count
  // No secret step happens in the watched room.
  claim every step in @steps {
    step.turn < @scenes.size and step.room != @scenes[step.turn].watched
  }
  // Everyone who takes part in a step is in its room, so a watched guest can't act from afar.
  claim every step in @steps {
    every role: Role {
      plot_of(role) != step.plot or @scenes[step.turn].places.room_of(role) == step.room
    }
  }
  // Every trace was left by a recorded step, on an earlier turn, in the room where it was found.
  claim every discovery in @discoveries {
    discovery.step_id < @steps.size
      and @steps[discovery.step_id].turn < discovery.found_on < @scenes.size
      and @steps[discovery.step_id].room == @scenes[discovery.found_on].watched
  }
  // No step leaves two traces.
  claim every later in 0..@discoveries.size {
    every earlier in 0..later { @discoveries[earlier].step_id != @discoveries[later].step_id }
  }
  // There are two words at most, one to a page, on pages 1 to 11.
  claim @exchanges.size <= 2
  claim every later in 0..@exchanges.size {
    every earlier in 0..later { @exchanges[earlier].word.turn < @exchanges[later].word.turn }
  }
  claim every exchange in @exchanges { exchange.word.turn < min(@scenes.size, 11) }
  // A guest owns up just when they left the trace that they're shown.
  claim every exchange in @exchanges {
    1 <= exchange.word.trace <= @discoveries.size and {
      plot = @steps[@discoveries[exchange.word.trace - 1].step_id].plot
      exchange.confession
        == if exchange.word.guest == @party.guest(plot.lead) { some(plot) } else { none }
    }
  }
  // Once they have, their plot never takes another step.
  claim every exchange in @exchanges {
    every step in @steps {
      exchange.confession != step.plot or step.turn <= exchange.word.turn
    }
  }
  // Nothing rewrites the past, including a method that's added later.
  claim every method { (old self).leads_to(self) }

// The later record has all of this one, and adds nothing to the turns that this one has played,
// except perhaps a word on the latest.
pub spec fn Evening.leads_to(self, later: Evening) -> Bool {
  later.party == @party
    and @scenes.is_prefix_of(later.scenes)
    and @steps.is_prefix_of(later.steps)
    and @discoveries.is_prefix_of(later.discoveries)
    and @exchanges.is_prefix_of(later.exchanges)
    and every index in @exchanges.size..later.exchanges.size {
      later.exchanges[index].word.turn + 1 >= @scenes.size
    }
    and every id in @steps.size..later.steps.size { later.steps[id].turn >= @scenes.size }
    and every index in @discoveries.size..later.discoveries.size {
      later.discoveries[index].found_on >= @scenes.size
    }
}

pub fn Evening.new(party: Party) -> Evening { Evening { party } }

// The turn that's waiting to be played.
pub fn Evening.turn(self) -> Turn { @scenes.size }

pub fn Evening.is_over(self) -> Bool { @scenes.size == turn_count }

pub fn Evening.watches(self) -> List<Room> {
  claim result.size == @scenes.size
  claim every turn, scene in @scenes { result[turn] == scene.watched }

  @scenes.map(scene => scene.watched)
}

// Where the guests have gone for the turn that's waiting to be played.
pub fn Evening.places(self) -> Places {
  // Each goes to the room that scores best, given the looks, steps and confessions so far.
  spec so_far = Situation {
    party: @party,
    turn: @scenes.size,
    watches: @watches(),
    steps: @steps,
    found_out: @found_out(),
  }

  claim every role: Role {
    so_far.is_best(role, result.room_of(role), result.room_of(:heir))
  }

  // Only the sweethearts enter the room that was just watched, and both do if it's their nook.
  claim if @scenes.last() is some(latest) {
    every role: Role {
      if role.is_sweetheart() {
        latest.watched != @party.nook or result.room_of(role) == @party.nook
      } else {
        result.room_of(role) != latest.watched
      }
    }
  }

  Situation {
    party: @party,
    turn: @turn(),
    watches: @watches(),
    steps: @steps,
    found_out: @found_out(),
  }.places()
}

pub fn Evening.can_watch(self, room: Room) -> Bool {
  // Only midnight and an apology keep the chaperone from a room.
  claim result
    == (@scenes.size < 12 and every exchange in @exchanges {
      exchange.word.turn + 1 < @scenes.size
        or exchange.confession is not none
        or @scenes[exchange.word.turn].watched == room
    })

  not @is_over() and (@owed_apology() is none or @scenes.last()?.watched == room)
}

// Plays one turn. After midnight it does nothing.
pub fn Evening.watch(edit self, room: Room) {
  claim if (old self).is_over() {
    identical(self, old self)
  } else {
    @scenes == old @scenes + [Scene { places: (old self).places(), watched: room }]
  }

  // The record only grows, by this turn's steps.
  claim (old self).is_over()
    or @steps
      == old @steps + secret_steps(
        (old self).turn(),
        (old self).places(),
        room,
        old @steps,
        (old self).found_out(),
      )
  claim @exchanges == old @exchanges

  // Nothing that has happened in the room is overlooked, and nothing that was found is forgotten.
  claim (old self).is_over() or every id in 0..@steps.size {
    @steps[id].room != room or @discoveries.any(discovery => discovery.step_id == id)
  }

  claim @discoveries.size >= old @discoveries.size
    and @discoveries[..old @discoveries.size] == old @discoveries

  if @is_over() { return }
  turn = @turn()
  places = @places()
  taken = secret_steps(turn, places, room, @steps, @found_out())
  @scenes.push(Scene { places, watched: room })
  for id, step in @steps {
    // The proof is much slower without this.
    invariant every done in 0..id {
      @steps[done].room != room or @discoveries.any(discovery => discovery.step_id == done)
    }

    if step.room == room and not @discoveries.any(discovery => discovery.step_id == id) {
      @discoveries.push(Discovery { step_id: id, found_on: turn })
    }
  }

  @steps.extend(taken)
}

fn secret_steps(
  turn: Turn,
  places: Places,
  watched: Room,
  steps: [Step],
  found_out: [Plot],
) -> List<Step> {
  // Every plot that's ready does advance, if it's anywhere else.
  claim every plot: Plot {
    result.any(step => step.plot == plot)
      == (plots.is_ready(plot, places, steps, found_out) and places.room_of(plot.lead) != watched)
  }

  // No plot takes two steps in a turn.
  claim every plot: Plot { result.count(step => step.plot == plot) <= 1 }

  Plot.all.filter_map(plot => secret_step(plot, turn, places, watched, steps, found_out))
}
