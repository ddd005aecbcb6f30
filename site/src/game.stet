// The state of the game.
import ./rules/house { Room, Turn }
import ./rules/party { Guest }
import ./rules/session { Session }
import ./rules/suspicions { Suspicion }

var played = Session(1)

// An earlier page that the player has turned back to.
var bookmark: Turn? = none

pub live evening = @played.evening()
pub live phase = @played.phase
pub live turn = @played.turn()
pub live shown_turn: Turn = min(@bookmark else @turn, @turn)
pub live right_guesses = @played.suspicions.right_count(@evening.party)
pub live is_looking_back = @shown_turn < @turn

pub fn watch(room: Room) { @played.watch(room) }

pub fn turn_page() { @played.turn_page() }

pub fn show_page(wanted: Turn) {
  @bookmark = if wanted < @turn { wanted } else { none }
}

pub fn suspicion(guest: Guest) -> Suspicion { @played.suspicions.about(@evening.party, guest) }

// A guest wears the player's suspicion until midnight, and then the truth.
pub fn badge(guest: Guest) -> Suspicion {
  if @phase == :midnight { suspicions.truth(@evening.party.role(guest)) } else { suspicion(guest) }
}

pub fn suspect(guest: Guest, choice: Suspicion) { @played.suspect(guest, choice) }
