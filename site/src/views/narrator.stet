// The narrator's box, with the time, a speech, and the buttons that carry the evening on. Its
// styles are in layout.css, since the panels have to leave room for it.
import ./midnight { Midnight }
import ../game
import ../rules/house { clock_time }
import ../rules/offers
import ../rules/session { Phase }
import ../script/narration

pub view Narrator() {
  live is_first_chance = game.word_options is not none and offers.is_first_chance(game.evening)

  <div class="narrator">
    <strong class="time">{clock_time(game.shown_turn)}</strong>
    <p role="status">
      {narration.speech(game.evening, game.shown_turn, game.mark)}
      if @is_first_chance { <b>" {narration.first_chance}"</b> }
    </p>
    <Buttons/>
  </div>
}

type NextMove = go_back | strike_midnight | turn_page | look

table next_move(is_looking_back: Bool, is_over: Bool, phase: Phase) -> NextMove {
  true | _    | _         => :go_back
  _    | true | _         => :strike_midnight
  _    | _    | :watching => :turn_page
  _    | _    | _         => :look
}

view Buttons() {
  match next_move(game.is_looking_back, game.evening.is_over(), game.phase) {
    :go_back => <button on.click={game.show_page(game.turn)}>
      "Back to {clock_time(game.turn)}"
    </button>
    :strike_midnight => <Midnight/>
    :turn_page => <AfterLook/>
    :look => {}  // The panels are the buttons for that.
  }
}

view AfterLook() {
  <div class="moves">
    if game.word_options is not none {
      <button on.click={game.begin_word()}>"Have a word"</button>
    }
    <button class="primary" autofocus on.click={game.turn_page()}>"Turn the page"</button>
  </div>
}
