// What the game scrolls to. A view gives an element a landmark's name as its id, and game.stet
// scrolls to that landmark. layout.css sees that it then fits above the narrator.
pub type Landmark = top | watched | marked | apology | reply

// This goes only as far as it takes.
pub fn bring_into_view(landmark: Landmark) { Window.scroll_into_view(landmark.name) }

pub fn go_to_top() { Window.scroll_to(Landmark.top.name) }
