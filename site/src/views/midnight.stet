// The last chance to change a suspicion before the truth comes out.
import widgets/dialog
import ./lineup { Lineup }
import ../game

pub view Midnight() {
  var is_asking = false

  <button class="primary" autofocus on.click={@is_asking = true}>"Let midnight strike"</button>
  if @is_asking {
    <dialog.AlertDialog class="midnight" aria-label="Midnight" on.close={@is_asking = false}>
      <h2>"Bong! Who was who?"</h2>
      <p>
        "There were two sweethearts, a fortune hunter, a snoop and a magpie. Make your last guesses."
      </p>
      <Lineup/>
      <footer>
        <button on.click={@is_asking = false}>"Let me think"</button>
        <button class="primary" on.click={game.turn_page()}>"Reveal everything"</button>
      </footer>
    </dialog.AlertDialog>
  }
}
