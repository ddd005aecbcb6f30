// The record of one evening. Only `watch` can add to it, so its claims hold whatever the page does.
import ./house { Room, Turn, turn_count }
import ./movement { Situation }
import ./party { Party, Role }
import ./plots { Event, Places, Plot, plot_of, secret_step }

// One turn that has been played.
pub data Scene { places: Places, watched: Room }

// Something that the chaperone found. `event` is the index of the event that left it.
pub data Trace { event: Size, found_on: Turn }

pub type Evening {
  pub readonly party: Party,
  pub readonly scenes: List<Scene> = [],
  pub readonly events: List<Event> = [],
  pub readonly traces: List<Trace> = [],
}
  claim @scenes.size <= turn_count
  // No secret step happens in the watched room.
  claim every event in @events {
    event.turn < @scenes.size and event.room != @scenes[event.turn].watched
  }
  // Everyone who takes part in a step is in its room, so a watched guest can't act from afar.
  claim every event in @events {
    every role: Role {
      plot_of(role) != event.plot or @scenes[event.turn].places.room_of(role) == event.room
    }
  }
  // Every trace was left by a recorded event, on an earlier turn, in the room where it was found.
  claim every trace in @traces {
    trace.event < @events.size
      and @events[trace.event].turn < trace.found_on < @scenes.size
      and @events[trace.event].room == @scenes[trace.found_on].watched
  }
  // No event leaves two traces.
  claim every later in 0..@traces.size {
    every earlier in 0..later { @traces[earlier].event != @traces[later].event }
  }
  // Nothing rewrites the past, including a method that's added later.
  claim every method { (old self).leads_to(self) }

// The later record has all of this one, and adds nothing to the turns that this one has played.
pub spec fn Evening.leads_to(self, later: Evening) -> Bool {
  later.party == @party
    and @scenes.is_prefix_of(later.scenes)
    and @events.is_prefix_of(later.events)
    and @traces.is_prefix_of(later.traces)
    and every id in @events.size..later.events.size { later.events[id].turn >= @scenes.size }
    and every index in @traces.size..later.traces.size {
      later.traces[index].found_on >= @scenes.size
    }
}

pub fn Evening.new(party: Party) -> Evening { Evening { party } }

// The turn that's waiting to be played.
pub fn Evening.turn(self) -> Turn { @scenes.size }

pub fn Evening.is_over(self) -> Bool { @scenes.size == turn_count }

pub fn Evening.watches(self) -> List<Room> {
  claim result.size == @scenes.size
  claim every turn, scene in @scenes { result[turn] == scene.watched }

  @scenes.map(scene => scene.watched)
}

// Where the guests have gone for the turn that's waiting to be played.
pub fn Evening.places(self) -> Places {
  // Each goes to the room that scores best, given the looks and the steps so far.
  spec so_far = Situation {
    party: @party,
    turn: @scenes.size,
    watches: @watches(),
    events: @events,
  }

  claim every role: Role {
    so_far.is_best(role, result.room_of(role), result.room_of(:heir))
  }

  // Only the sweethearts enter the room that was just watched, and both do if it's their nook.
  claim if @scenes.last() is some(latest) {
    every role: Role {
      if role.is_sweetheart() {
        latest.watched != @party.nook or result.room_of(role) == @party.nook
      } else {
        result.room_of(role) != latest.watched
      }
    }
  }

  Situation { party: @party, turn: @turn(), watches: @watches(), events: @events }.places()
}

// Plays one turn. After midnight it does nothing.
pub fn Evening.watch(edit self, room: Room) {
  claim if (old self).is_over() {
    identical(self, old self)
  } else {
    @scenes == old @scenes + [Scene { places: (old self).places(), watched: room }]
  }

  // The record only grows, by this turn's steps.
  claim (old self).is_over()
    or @events
      == old @events + secret_steps((old self).turn(), (old self).places(), room, old @events)

  // Nothing that has happened in the room is overlooked, and nothing that was found is forgotten.
  claim (old self).is_over() or every id in 0..@events.size {
    @events[id].room != room or @traces.any(trace => trace.event == id)
  }

  claim @traces.size >= old @traces.size and @traces[..old @traces.size] == old @traces

  if @is_over() { return }
  turn = @turn()
  places = @places()
  steps = secret_steps(turn, places, room, @events)
  @scenes.push(Scene { places, watched: room })
  for id, event in @events {
    // The proof is much slower without this.
    invariant every done in 0..id {
      @events[done].room != room or @traces.any(trace => trace.event == done)
    }

    if event.room == room and not @traces.any(trace => trace.event == id) {
      @traces.push(Trace { event: id, found_on: turn })
    }
  }

  @events.extend(steps)
}

fn secret_steps(turn: Turn, places: Places, watched: Room, events: [Event]) -> List<Event> {
  // Every plot that's ready does advance, if it's anywhere else.
  claim every plot: Plot {
    result.any(event => event.plot == plot)
      == (plots.is_ready(plot, places, events) and places.room_of(plot.lead) != watched)
  }

  // No plot takes two steps in a turn.
  claim every plot: Plot { result.count(event => event.plot == plot) <= 1 }

  Plot.all.filter_map(plot => secret_step(plot, turn, places, watched, events))
}

// A claim can't call `watch`, which edits. The result is optional so that a proof needn't show that
// the call returns.
fn after_look(evening: Evening, room: Room) -> Evening? {
  var next = evening
  next.watch(room)
  next
}

spec fn look_by_look(party: Party, watches: [Room]) -> Evening? {
  latest = watches.last() else return Evening(party)
  after_look(try look_by_look(party, watches[..watches.size - 1]), latest)
}

pub fn replay(party: Party, watches: [Room]) -> Evening {
  // The evening has just these looks, in order, up to midnight.
  claim result.party == party
  claim result.watches() == watches[..min(watches.size, 12)]
  claim look_by_look(party, watches) == result

  var evening = Evening(party)
  for turn, room in watches {
    invariant look_by_look(party, watches[..turn]) == evening

    evening.watch(room)
  }

  evening
}

// The page replays the whole evening after each look, and gets the same past again.
pub proof fn replay_keeps_the_past(party: Party, watches: [Room], more: [Room]) {
  require watches.is_prefix_of(more)

  claim if replay(party, watches) returns earlier and replay(party, more) returns later {
    earlier.leads_to(later)
  }

  looks_keep_the_past(party, watches, more)
}

proof fn looks_keep_the_past(party: Party, watches: [Room], more: [Room]) {
  require watches.is_prefix_of(more)

  claim if look_by_look(party, watches) is some(earlier)
      and look_by_look(party, more) is some(later) {
    earlier.leads_to(later)
  }

  if watches.size < more.size { looks_keep_the_past(party, watches, more[..more.size - 1]) }
}
