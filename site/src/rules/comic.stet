// What each panel of the comic shows, during the evening and in the final reprint.
import ./evening { Evening }
import ./house { Room, Turn }
import ./movement { Eyes }
import ./party { Guest, Role }
import ./plots { Places, Plot, Step }
import ./traces { Trace }

// A room is open while the chaperone chooses. Then it's either watched or hidden, and a hidden one
// is revealed in the reprint.
pub type Light = open | watched | hidden | revealed

// Only the reprint gives a figure's role, and whether they were found out on an earlier page.
pub data Figure {
  key guest: Guest,
  came_from: Room?,
  role: Role? = none,
  is_found_out: Bool = false,
}

// A step as the final comic prints it. `id` is its index in the evening's steps, and
// `place_in_plot` counts from 0. It has a trace's number if that was found.
pub data PrintedStep { key id: Size, plot: Plot, place_in_plot: Int, trace_number: Int? }

pub data Panel {
  turn: Turn,
  key room: Room,
  light: Light,
  figures: List<Figure>,
  eyes: Eyes,
  is_known_nook: Bool,
  is_searched: Bool,
  has_decoy: Bool,
  pairs_of_cups: Int,
  is_tea_hot: Bool,
  is_chair_moved: Bool,
  traces: List<Trace> = [],
  steps: List<PrintedStep> = [],
  foiled: List<Plot> = [],
}

fn figures(evening: Evening, turn: Turn, places: Places, room: Room) -> List<Figure> {
  claim every figure in result { figure.role is none and not figure.is_found_out }

  previous = evening.scenes.get(turn - 1)
  traces.guests_in(evening.party, places, room).map(guest => Figure {
    guest,
    came_from: previous.map(scene => scene.places.room_of(evening.party.role(guest))),
  })
}

spec fn has_found(evening: Evening, by_turn: Turn, plot: Plot, room: Room) -> Bool {
  any discovery in evening.discoveries {
    step = evening.steps[discovery.step_id]
    discovery.found_on <= by_turn and step.plot == plot and step.room == room
  }
}

// A panel as the chaperone saw it. The turn may be the one that's waiting to be played.
pub fn as_seen(evening: Evening, turn: Turn, room: Room) -> Panel {
  require turn <= evening.scenes.size
  claim result.steps.is_empty() and result.foiled.is_empty()
  claim every figure in result.figures { figure.role is none and not figure.is_found_out }
  claim result.light == :watched or result.traces.is_empty()
  claim result.turn == turn and result.room == room

  // Once a room is watched, the other five are hidden.
  claim result.light == match evening.scenes.get(turn) {
    none => Light.open
    some(played) if played.watched == room => Light.watched
    else => Light.hidden
  }

  // The figures are the guests who are in the room, and each comes from where they last were.
  spec places = evening.scenes.get(turn)?.places else evening.places()
  spec present = traces.guests_in(evening.party, places, room)
  claim result.figures.size == present.size
  claim every slot, figure in result.figures {
    figure.guest == present[slot]
      and if turn == 0 {
        figure.came_from is none
      } else {
        figure.came_from
          == evening.scenes[turn - 1].places.room_of(evening.party.role(figure.guest))
      }
  }

  // A trace is ringed in the panel where it was found, and in no other.
  claim every index, discovery in evening.discoveries {
    result.traces.any(trace => trace.number == index + 1)
      == (discovery.found_on == turn and result.light == :watched)
  }

  // Teacups and a moved chair show just where they're ringed, and only fresh tea steams.
  claim result.pairs_of_cups == result.traces.count(trace => trace.plot == :love_match)
  claim result.is_chair_moved == any trace in result.traces { trace.plot == :bad_match }
  claim result.is_tea_hot
    == any trace in result.traces { trace.plot == :love_match and trace.left_on is not none }

  // A decoy, an open drawer and the nook show from the page on which they're found, and no sooner.
  claim result.has_decoy == has_found(evening, turn, :swapping, room)
  claim result.is_searched == has_found(evening, turn, :snooping, room)
  claim result.is_known_nook
    == (room == evening.party.nook and any anywhere: Room {
      has_found(evening, turn, :love_match, anywhere)
        or has_found(evening, turn, :snooping, anywhere)
    })

  scene = evening.scenes.get(turn)
  is_watched = scene?.watched == room
  notebook = traces.found_by(evening, turn)
  known = notebook.filter(trace => trace.room == room)
  just_found = known.filter(trace => is_watched and trace.found_on == turn)
  Panel {
    turn,
    room,
    light: if scene is none { :open } else if is_watched { :watched } else { :hidden },
    figures: figures(evening, turn, scene?.places else evening.places(), room),
    eyes: movement.eyes_on(evening.watches()[..turn], room),
    is_known_nook: room == evening.party.nook and traces.love_note(notebook) is not none,
    is_searched: known.any(trace => trace.plot == :snooping),
    has_decoy: known.any(trace => trace.plot == :swapping),
    pairs_of_cups: just_found.count(trace => trace.plot == :love_match),
    is_tea_hot: just_found.any(trace => trace.plot == :love_match and trace.left_on is not none),
    is_chair_moved: just_found.any(trace => trace.plot == :bad_match),
    traces: just_found,
  }
}

fn printed_steps(evening: Evening, turn: Turn, room: Room) -> List<PrintedStep> {
  // Each step is printed once, in the panel of its own turn and room, and nothing else is.
  claim every id in 0..evening.steps.size {
    result.count(printed => printed.id == id)
      == if evening.steps[id].turn == turn and evening.steps[id].room == room { 1 } else { 0 }
  }

  claim every printed in result {
    printed.id < evening.steps.size
      and evening.steps[printed.id] == Step { turn, room, plot: printed.plot }
      and printed.trace_number == trace_number_of(evening, printed.id)
      and printed.place_in_plot
        == evening.steps[..printed.id].count(step => step.plot == printed.plot)
  }

  var in_order = List<PrintedStep>()
  for id, step in evening.steps {
    if step.turn != turn or step.room != room { continue }
    place_in_plot = plots.progress(evening.steps[..id], step.plot)
    in_order.push(PrintedStep {
      id,
      plot: step.plot,
      place_in_plot,
      trace_number: trace_number_of(evening, id),
    })
  }

  in_order
}

fn trace_number_of(evening: Evening, step_id: Size) -> Int? {
  index = try evening.discoveries.find_where(discovery => discovery.step_id == step_id)
  index + 1
}

// The plots that would have advanced if the chaperone had looked elsewhere.
fn foiled(evening: Evening, turn: Turn) -> List<Plot> {
  scene = evening.scenes[turn]
  earlier = evening.steps.filter(step => step.turn < turn)
  found_out = evening.found_out_before(turn)
  Plot.all.filter(plot => {
    scene.places.room_of(plot.lead) == scene.watched
      and plots.is_ready(plot, scene.places, earlier, found_out)
  })
}

spec fn was_left(evening: Evening, by_turn: Turn, plot: Plot, room: Room) -> Bool {
  any step in evening.steps {
    step.turn <= by_turn and step.plot == plot and step.room == room
  }
}

// A trace lies in its room from the page where it's left through the page where it's found, which
// is the next on which that room is watched.
spec fn is_lying(evening: Evening, step: Step, turn: Turn, room: Room) -> Bool {
  step.room == room
    and step.turn <= turn
    and every page in step.turn..turn { evening.scenes.get(page)?.watched != room }
}

// The room's steps since it was last watched, which cleared the earlier traces away.
fn left_lying(evening: Evening, turn: Turn, room: Room) -> List<Step> {
  since = evening.scenes[..turn].find_last_where(scene => scene.watched == room) else 0
  evening.steps.filter(step => step.room == room and since <= step.turn <= turn)
}

// A panel of the final comic.
pub fn reprinted(evening: Evening, turn: Turn, room: Room) -> Panel {
  require turn < evening.scenes.size
  claim result.light == if evening.scenes[turn].watched == room { :watched } else { :revealed }
  claim result.light == :revealed or result.steps.is_empty()
  claim result.steps == printed_steps(evening, turn, room)

  // It has the guests and traces that the chaperone saw, and now each guest has their true role.
  spec seen = as_seen(evening, turn, room)
  claim result.turn == turn and result.room == room and result.traces == seen.traces
  claim result.figures.size == seen.figures.size
  claim every slot, figure in result.figures {
    figure.guest == seen.figures[slot].guest and figure.role == evening.party.role(figure.guest)
  }

  // A guest is marked as found out from the page after they own up, and then no look foils them.
  claim every figure in result.figures {
    figure.is_found_out == any exchange in evening.exchanges {
      exchange.word.guest == figure.guest
        and exchange.confession is not none
        and exchange.word.turn < turn
    }
  }

  claim every exchange in evening.exchanges {
    every plot in result.foiled { exchange.confession != plot or turn <= exchange.word.turn }
  }

  // A decoy and an open drawer show from the page on which they're left, found or not.
  claim result.has_decoy == was_left(evening, turn, :swapping, room)
  claim result.is_searched == was_left(evening, turn, :snooping, room)

  // It has just the cups and the moved chair that are lying there. Tea steams for three pages.
  claim result.pairs_of_cups
    == evening.steps.count(step => step.plot == :love_match and is_lying(evening, step, turn, room))

  claim result.is_tea_hot == any step in evening.steps {
    step.plot == :love_match and is_lying(evening, step, turn, room) and turn <= step.turn + 2
  }

  claim result.is_chair_moved == any step in evening.steps {
    step.plot == :bad_match and is_lying(evening, step, turn, room)
  }

  var panel = as_seen(evening, turn, room)
  for edit figure in panel.figures {
    figure.role = evening.party.role(figure.guest)
    figure.is_found_out = evening.owned_up_before(turn, figure.guest)
  }

  so_far = evening.steps.filter(step => step.turn <= turn)
  panel.is_known_nook = room == evening.party.nook
  panel.is_searched = plots.has_happened_in(so_far, :snooping, room)
  panel.has_decoy = plots.has_happened_in(so_far, :swapping, room)
  lying = left_lying(evening, turn, room)
  panel.pairs_of_cups = lying.count(step => step.plot == :love_match)
  panel.is_tea_hot = lying.any(step => step.plot == :love_match and traces.is_fresh(step, turn))
  panel.is_chair_moved = lying.any(step => step.plot == :bad_match)
  panel.steps = printed_steps(evening, turn, room)
  if panel.light == :watched {
    panel.foiled = foiled(evening, turn)
  } else {
    panel.light = :revealed
  }

  panel
}

// Every trace that's found corresponds to one step in the final comic, which bears its number.
pub proof fn trace_is_reprinted_once(evening: Evening, index: Size, turn: Turn, room: Room) {
  require index < evening.discoveries.size and turn < evening.scenes.size

  spec id = evening.discoveries[index].step_id
  spec is_its_panel = evening.steps[id].turn == turn and evening.steps[id].room == room
  spec panel_steps = printed_steps(evening, turn, room)
  claim panel_steps.count(printed => printed.id == id) == if is_its_panel { 1 } else { 0 }
  claim every printed in panel_steps { (printed.trace_number == index + 1) == (printed.id == id) }
}
