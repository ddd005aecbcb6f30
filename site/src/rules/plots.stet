// The four plots, and what each needs in order to take a secret step.
import ./house { Room, Turn }
import ./party { Role }

// A plot's steps are taken wherever its lead is, and it's complete once it has `goal` of them.
pub table Plot | lead: Role | goal: Int {
  love_match   | :admirer   | 6
  bad_match    | :hunter    | 5
  snooping     | :snoop     | 4
  swapping     | :magpie    | 4
}

pub table plot_of(role: Role) -> Plot {
  :admirer or :beloved => :love_match
  :hunter or :heir     => :bad_match
  :snoop               => :snooping
  :magpie              => :swapping
}

// One secret step. SPEC.md calls it a recorded event.
pub data Step { turn: Turn, room: Room, plot: Plot }

// Where everyone is for one turn, in the order of their roles.
pub data Places { rooms: [Room; 6] }

pub fn Places.room_of(self, role: Role) -> Room { @rooms[Int(role)] }

pub fn Places.head_count(self, room: Room) -> Int { @rooms.count(other => other == room) }

// There's no other count of a plot's progress, so it can't advance without a recorded step.
pub fn progress(steps: [Step], plot: Plot) -> Int { steps.count(step => step.plot == plot) }

pub fn is_complete(steps: [Step], plot: Plot) -> Bool { progress(steps, plot) >= plot.goal }

pub fn has_happened_in(steps: [Step], plot: Plot, room: Room) -> Bool {
  steps.any(step => step.plot == plot and step.room == room)
}

// The table of plots in README.md. It says who is in the room, where the code counts heads.
spec fn has_what_it_needs(plot: Plot, places: Places, steps: [Step]) -> Bool {
  [admirer, beloved, hunter, heir, snoop, magpie] = places.rooms
  taken = steps.count(step => step.plot == plot)
  match plot {
    :love_match =>
      taken < 6 and admirer == beloved and not [hunter, heir, snoop, magpie].has(admirer)
    :bad_match => taken < 5 and hunter == heir
    :snooping => taken < 4
      and not [admirer, beloved, hunter, heir, magpie].has(snoop)
      and not steps.any(step => step.plot == plot and step.room == snoop)
    :swapping => taken < 4
      and [admirer, beloved, hunter, heir, snoop].has(magpie)
      and not steps.any(step => step.plot == plot and step.room == magpie)
  }
}

// Whether the plot will take a step this turn, unless the chaperone is watching.
pub fn is_ready(plot: Plot, places: Places, steps: [Step], found_out: [Plot]) -> Bool {
  claim result == (has_what_it_needs(plot, places, steps) and not found_out.has(plot))

  if is_complete(steps, plot) or found_out.has(plot) { return false }

  room = places.room_of(plot.lead)
  match plot {
    :love_match => places.room_of(:beloved) == room and places.head_count(room) == 2
    :bad_match => places.room_of(:heir) == room
    :snooping => places.head_count(room) == 1 and not has_happened_in(steps, plot, room)
    :swapping => places.head_count(room) >= 2 and not has_happened_in(steps, plot, room)
  }
}

// The step that a plot takes on this turn, if it takes one.
pub fn secret_step(
  plot: Plot,
  turn: Turn,
  places: Places,
  watched: Room,
  steps: [Step],
  found_out: [Plot],
) -> Step? {
  claim (result is none)
    == (places.room_of(plot.lead) == watched or not is_ready(plot, places, steps, found_out))
  claim if result is some(step) {
    step.turn == turn
      and step.plot == plot
      and step.room != watched
      and every role: Role { plot_of(role) != plot or places.room_of(role) == step.room }
  }

  room = places.room_of(plot.lead)
  if room == watched or not is_ready(plot, places, steps, found_out) { return none }
  Step { turn, room, plot }
}
