// The state of the game. It's kept in the browser, and is the same in every tab.
import storage
import ./rules/bookmark { Bookmark }
import ./rules/house { Room, Turn }
import ./rules/offers { Options }
import ./rules/party { Guest, PartyNumber }
import ./rules/session { Session }
import ./rules/suspicions { Suspicion }
import ./scrolling { Landmark, bring_into_view }

live saved = storage.slot(
  "session",
  Session(1),
  from_text: session.read_save,
  shows_notice: false,
  on.outside_change: catch_up(),
)

// Where the player has turned back to, which isn't saved.
var bookmark = Bookmark.present

// A word that's being chosen holds the save as it was then, until another tab plays on.
pub type Draft = begun(Session) | overtaken

pub var draft: Draft? = none

pub live is_unsaved = @saved.has_failed
pub live choices = @saved.value
pub live evening = @saved.value.evening()
pub live phase = @saved.value.phase
pub live turn = @saved.value.turn()
pub live has_begun = @saved.value != Session(@saved.value.number)
pub live shown_turn: Turn = @bookmark.shown_turn(@evening, @turn)
pub live mark = @bookmark.mark(@evening)
pub live is_looking_back = @shown_turn < @turn
pub live right_guesses = @saved.value.suspicions.right_count(@evening)

pub live word_options: Options? = if @phase == :watching and not @is_looking_back {
  offers.options(@evening)
} else {
  none
}

fn catch_up() {
  @bookmark = :present
  if @draft is not none { @draft = Draft.overtaken }
}

pub fn start(number: PartyNumber) {
  @saved.set(Session(number))
  @bookmark = :present
  scrolling.go_to_top()
}

pub fn watch(room: Room) {
  @saved.change(it => it.watch(room))
  bring_into_view(:watched)
}

pub fn turn_page() {
  @saved.change(it => it.turn_page())
  show_any_apology()
}

fn show_any_apology() {
  if @evening.owed_apology() is not none { bring_into_view(:apology) }
}

pub fn begin_word() { @draft = Draft.begun(@choices) }

pub fn drop_word() { @draft = none }

pub fn have_word(guest: Guest, trace_number: Int) {
  some(:begun(begun)) = copy @draft else return

  // This tab may not have heard yet of what another has played.
  if not @saved.change(it => it.have_word(begun, guest, trace_number)) {
    @draft = Draft.overtaken
    return
  }

  @draft = none
  Window.focus(Landmark.reply.name)
  bring_into_view(:reply)
}

pub fn show_page(wanted: Turn) {
  // The tab of the page that's already showing leaves its mark in place.
  if wanted == @shown_turn { return }

  // Following a trace may have scrolled away from the one room that can be watched.
  if @mark is not none and wanted == @turn { show_any_apology() }
  @bookmark = if wanted < @turn { :page(wanted) } else { :present }
}

pub fn follow(trace_number: Int) {
  // It spends nothing, and changes no look, word or suspicion, since those are all in the save.
  claim never uses Storage

  @bookmark = :trace(trace_number)
  bring_into_view(:marked)
}

pub fn suspect(guest: Guest, choice: Suspicion) { @saved.change(it => it.suspect(guest, choice)) }

pub fn suspicion(guest: Guest) -> Suspicion { @saved.value.suspicions.belief(@evening, guest) }

// A guest wears the player's suspicion until midnight, and then the truth.
pub fn badge(guest: Guest) -> Suspicion {
  if @phase == :midnight { suspicions.truth(@evening.party.role(guest)) } else { suspicion(guest) }
}
