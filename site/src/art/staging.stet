// Where each guest stands in a panel, and how.
import ./people { Pose }
import ../rules/comic { Figure, Panel }
import ../rules/party { Guest }

pub type Entrance = stayed | from_left | from_right

pub data Actor { key guest: Guest, x: Int, faces_left: Bool, pose: Pose, entrance: Entrance }

// This is halfway between the tea table and the cabinet.
const center = 204

// The actors, from left to right.
pub fn actors(panel: Panel) -> List<Actor> {
  count = panel.figures.size
  half_gap = if count <= 3 { 39 } else if count == 4 { 33 } else { 28 }
  List.filled_by(count, slot => {
    figure = panel.figures[slot]
    x = center + (2 * slot - count + 1) * half_gap
    Actor {
      guest: figure.guest,
      x,
      faces_left: x > center,
      pose: if panel.light == :watched { :innocent } else { :at_ease },
      entrance: entrance(panel, figure),
    }
  })
}

fn entrance(panel: Panel, figure: Figure) -> Entrance {
  origin = figure.came_from else return :from_left
  if origin == panel.room { return :stayed }
  if Int(origin) % 3 <= Int(panel.room) % 3 { :from_left } else { :from_right }
}

// Converts the picture's units, for lettering that's laid over it.
pub fn percent_across(x: Int) -> F64 { F64(x) / 4.0 }
