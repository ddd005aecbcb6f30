// The state of the game.
import ./rules/house { Room }
import ./rules/session { Session }

var played = Session(1)

pub live evening = @played.evening()
pub live phase = @played.phase
pub live turn = @played.turn()

pub fn watch(room: Room) { @played.watch(room) }

pub fn turn_page() { @played.turn_page() }
