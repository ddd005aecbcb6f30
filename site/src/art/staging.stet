// Where each guest stands in a panel, and how.
import ./people { Pose }
import ../rules/comic { Figure, Light, Panel }
import ../rules/party { Guest, Role }
import ../rules/plots { plot_of }

pub type Entrance = stayed | from_left | from_right

pub data Actor { key guest: Guest, x: Int, faces_left: Bool, pose: Pose, entrance: Entrance }

// This is halfway between the tea table and the cabinet.
const center = 204
const beside_cabinet = 292

// The actors, from left to right.
pub fn actors(panel: Panel) -> List<Actor> {
  claim result.size == panel.figures.size

  // Watched guests look innocent, and elsewhere no pose hints at a role that isn't given.
  claim if panel.light == :watched {
    every actor in result { actor.pose == :innocent }
  } else if panel.figures.all(figure => figure.role is none) {
    every actor in result { actor.pose == :at_ease }
  }

  figures = panel.figures.sorted_by(figure => standing_order(panel, figure))
  count = figures.size
  List.filled_by(count, slot => {
    figure = figures[slot]
    x = center + (2 * slot - count + 1) * half_gap(count)
    role = active_role(panel, figure)
    is_at_cabinet = role == :snoop or role == :magpie
    Actor {
      guest: figure.guest,
      x: if is_at_cabinet { max(x, beside_cabinet) } else { x },
      faces_left: if role is none { x > center } else { role == :beloved or role == :heir },
      pose: if panel.light == :revealed and figure.role is not none and figure.is_found_out {
        :sheepish
      } else {
        pose(panel.light, figure.role, role is not none)
      },
      entrance: entrance(panel, figure),
    }
  })
}

// A crowd stands closer together, so that those at its ends have room for a balloon.
table half_gap(guest_count: Size) -> Int {
  0..=3 => 39
  4     => 33
  5     => 28
  else  => 24
}

fn entrance(panel: Panel, figure: Figure) -> Entrance {
  origin = figure.came_from else return :from_left
  if origin == panel.room { return :stayed }
  if Int(origin) % 3 <= Int(panel.room) % 3 { :from_left } else { :from_right }
}

// Converts the picture's units, for lettering that's laid over it.
pub fn percent_across(x: Int) -> F64 { F64(x) / 4.0 }

// A figure's role, if it's taking a secret step in this panel.
fn active_role(panel: Panel, figure: Figure) -> Role? {
  role = try figure.role
  if panel.steps.any(step => step.plot == plot_of(role)) { role } else { none }
}

// Bystanders keep to the left. The order of roles then puts couples side by side, and whoever is
// after the cabinet next to it.
fn standing_order(panel: Panel, figure: Figure) -> Int {
  active_role(panel, figure).map(role => Int(role)) else -1
}

table pose(light: Light, role: Role?, is_active: Bool) -> Pose {
  :watched | _                                | _                   => :innocent
  _        | some(:admirer) or some(:beloved) | true                => :smitten
  _        | some(:hunter)                    | true                => :wooing
  _        | some(:heir)                      | true                => :flattered
  _        | some(:snoop)                     | true                => :peering
  _        | some(:magpie)                    | true                => :pocketing
  _        | some(:hunter) or some(:snoop) or some(:magpie) | false => :plotting
  _        | _                                | _                   => :at_ease
}
