// Choosing a quiet word, and the guest's reply.
import widgets/dialog
import ./lineup { Badge }
import ./notebook { Entry }
import ../art/heads { Portrait }
import ../game
import ../rules/offers { Options }
import ../rules/party { Guest }
import ../rules/words { Exchange }
import ../script/replies

pub view WordDialog() {
  draft = game.draft else return

  <dialog.Dialog aria-label="A quiet word" on.close={game.drop_word()}>
    if draft is :begun(_) and game.word_options is some(options) {
      <Choices options={options}/>
    } else {
      <h2>"The moment has passed"</h2>
      <p>"Another tab has played on, so this word wasn’t had."</p>
      <footer>
        <button class="primary" autofocus on.click={game.drop_word()}>"Back to the party"</button>
      </footer>
    }
  </dialog.Dialog>
}

view Choices(options: Options) {
  var chosen_guest: Guest? = none
  var chosen_number: Int? = none

  fn have_word() {
    if @chosen_guest is some(guest) and @chosen_number is some(number) {
      game.have_word(guest, number)
    }
  }

  <h2 tabindex="-1" autofocus>"A quiet word"</h2>
  <p class="stakes">
    "Show a guest a trace that they left, and they’ll own up and stop. "
    <b>
      "A mistake wastes the word, and your next look has to be at this same room while you write an apology. "
    </b>
    "You have {game.evening.words_left().with_noun("word", "words")} left."
  </p>
  <fieldset class="guests">
    <legend>"Whom will you take aside?"</legend>
    for guest in options.guests {
      <label>
        <input
          type="radio"
          name="guest"
          value={guest.name}
          checked={@chosen_guest == guest}
          on.change={@chosen_guest = guest}
        />
        <Portrait guest={guest}/>
        <b>{guest.first_name}<Badge suspicion={game.badge(guest)}/></b>
      </label>
    }
  </fieldset>
  <fieldset class="traces">
    <legend>"Which trace did they leave?"</legend>
    for trace in options.traces {
      <label>
        <input
          type="radio"
          name="trace"
          value="{trace.number}"
          checked={@chosen_number == trace.number}
          on.change={@chosen_number = trace.number}
        />
        <Entry evening={game.evening} trace={trace}/>
      </label>
    }
  </fieldset>
  <footer>
    <button on.click={game.drop_word()}>"Never mind"</button>
    <button
      class="primary"
      disabled={@chosen_guest is none or @chosen_number is none}
      on.click={have_word()}
    >
      "Show the trace"
    </button>
  </footer>
}

// A close-up of the guest, with a caption.
pub view Reply(exchange: Exchange, children: view(), ...div) {
  live guest = exchange.word.guest

  <div
    class="reply"
    class.offended={exchange.confession is none}
    role="group"
    aria-label="A quiet word"
    ...
  >
    <Portrait
      guest={@guest}
      mood={if exchange.confession is none { :indignant } else { :sheepish }}
    />
    <p class="speech">
      <span class="sr-only">"{@guest.first_name}: "</span>{replies.reply(exchange)}
    </p>
    <p class="upshot">children()</p>
  </div>
}
