// Guests choose where to go from their aims and the rooms that the chaperone has lately favored.
import ./house { Room, Turn }
import ./party { Party, Role }
import ./plots { Places, Plot, Step, has_happened_in, is_complete, plot_of }

pub type Eyes = Int where 0 <= it <= 3

// How lately a room was watched, as the panels show it. It has 3 eyes just afterward, and loses one
// on each turn.
pub fn eyes_on(watches: [Room], room: Room) -> Eyes {
  claim (result == 3) == (watches.last() == room)

  if watches.get(watches.size - 1) == room { return 3 }
  if watches.get(watches.size - 2) == room { return 2 }
  if watches.get(watches.size - 3) == room { return 1 }
  0
}

// An aim outweighs any whim, and three eyes outweigh the two together.
const aim_weight = 6
const wariness = 4
const shelter_weight = 2

// All that the guests know as they choose. It doesn't include the room that will be watched next.
pub data Situation {
  party: Party,
  turn: Turn,
  watches: List<Room>,
  steps: List<Step>,
  found_out: List<Plot>,
}

// A schemer who has just taken a step spends the next turn seeming to have no plans, and one who
// has been found out spends the rest of the evening that way.
fn Situation.is_lying_low(self, role: Role) -> Bool {
  @steps.any(step => step.plot == plot_of(role) and step.turn + 1 == @turn)
    or @found_out.has(plot_of(role))
}

fn Situation.serves_aim(self, role: Role, room: Room, heirs_room: Room?) -> Bool {
  claim result == @is_aim(role, room, heirs_room)

  plot = plot_of(role)
  is_at_leisure = @is_lying_low(role) or is_complete(@steps, plot)
  is_untouched = not has_happened_in(@steps, plot, room)
  is_nook = room == @party.nook
  match role {
    :admirer | :beloved => is_nook and not is_at_leisure
    :hunter => heirs_room == room and not is_at_leisure
    :heir => false
    :snoop => if is_at_leisure { is_nook } else { is_untouched }
    :magpie => if is_at_leisure { is_nook } else { is_untouched }
  }
}

// Sweethearts have nothing to be ashamed of, and they know that the others keep out of a room
// with eyes. So eyes draw them to their nook, and drive everyone else away.
fn Situation.appeal(self, role: Role, room: Room, heirs_room: Room?) -> Int {
  claim result == @score(role, room, heirs_room)

  aim = if @serves_aim(role, room, heirs_room) { aim_weight } else { 0 }
  wish = aim + @party.whim(@turn, role, room)
  if not role.is_sweetheart() { return wish - wariness * eyes_on(@watches, room) }
  if room == @party.nook { wish + shelter_weight * eyes_on(@watches, room) } else { wish }
}

fn Situation.choose(self, role: Role, heirs_room: Room?) -> Room {
  claim every room: Room {
    @appeal(role, room, heirs_room) <= @appeal(role, result, heirs_room)
  }

  claim @is_best(role, result, heirs_room)
  claim role.is_sweetheart() or @watches.last() != result
  claim if role.is_sweetheart() and @watches.last() == @party.nook { result == @party.nook }

  Room.all.max_by(room => @appeal(role, room, heirs_room)) else panic("the house has rooms")
}

// The next three functions are the rule as README.md gives it. They share no weights or helpers
// with the code above, so that a slip there can't change them too.
spec fn Situation.is_aim(self, role: Role, room: Room, heirs_room: Room?) -> Bool {
  (plot, goal) = match role {
    :admirer | :beloved => (Plot.love_match, 6)
    :hunter | :heir => (Plot.bad_match, 5)
    :snoop => (Plot.snooping, 4)
    :magpie => (Plot.swapping, 4)
  }

  is_resting = @steps.any(step => step.plot == plot and step.turn + 1 == @turn)
    or @steps.count(step => step.plot == plot) >= goal
    or @found_out.has(plot)
  match role {
    :snoop | :magpie if is_resting => room == @party.nook
    _ if is_resting => false
    :admirer | :beloved => room == @party.nook
    :hunter => heirs_room == room
    :heir => false
    :snoop | :magpie => not @steps.any(step => step.plot == plot and step.room == room)
  }
}

spec fn Situation.score(self, role: Role, room: Room, heirs_room: Room?) -> Int {
  eyes = match @watches[..] {
    [.., latest] if latest == room => 3
    [.., earlier, _] if earlier == room => 2
    [.., earliest, _, _] if earliest == room => 1
    else => 0
  }

  for_each_eye = match role {
    :admirer | :beloved => if room == @party.nook { 2 } else { 0 }
    else => -4
  }

  for_aim = if @is_aim(role, room, heirs_room) { 6 } else { 0 }
  for_aim + for_each_eye * eyes + @party.whim(@turn, role, room)
}

// No room scores more than the chosen one, and a tie goes to the first in reading order.
pub spec fn Situation.is_best(self, role: Role, chosen: Room, heirs_room: Room?) -> Bool {
  every room: Room {
    if Int(room) < Int(chosen) {
      @score(role, room, heirs_room) < @score(role, chosen, heirs_room)
    } else {
      @score(role, room, heirs_room) <= @score(role, chosen, heirs_room)
    }
  }
}

// Where everyone goes. The heir chooses first, so that the hunter can follow.
pub fn Situation.places(self) -> Places {
  claim every role: Role { @is_best(role, result.room_of(role), result.room_of(:heir)) }

  // Only a sweetheart will enter the room that was just watched.
  claim every role: Role {
    role.is_sweetheart() or @watches.last() != result.room_of(role)
  }

  // Watching the nook leaves it to the sweethearts on the next turn.
  claim if @watches.last() == @party.nook {
    every role: Role {
      (result.room_of(role) == @party.nook) == role.is_sweetheart()
    }
  }

  heir = @choose(:heir, none)
  Places {
    rooms: [
      @choose(:admirer, heir),
      @choose(:beloved, heir),
      @choose(:hunter, heir),
      heir,
      @choose(:snoop, heir),
      @choose(:magpie, heir),
    ],
  }
}
