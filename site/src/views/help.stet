// The rules, for whoever wants them all at once.
import widgets/dialog
import widgets/shortcuts
import ../keys
import ../script/briefing

pub view Help() {
  var is_open = false

  <button on.click={@is_open = true}>"How to play"</button>
  if @is_open {
    <dialog.Dialog aria-label="Hints for Chaperones" on.close={@is_open = false}>
      <h2 tabindex="-1" autofocus>"Hints for Chaperones"</h2>
      <p>
        <b>"Watch one room on each of twelve turns. "</b>
        "Nothing secret happens there. In the other five, each plot that has what it needs takes a step. Your notebook says what they need, and each plot that ends your way earns a star."
      </p>
      <p><b>"{briefing.delay_rule} "</b>{briefing.delay_details}</p>
      <p>
        <b>"Read the traces. "</b>
        "Every step leaves one, which you find when you next watch that room. If that’s within two turns, you learn when it was left and who was there."
      </p>
      <p>
        <b>"Follow a trace back. "</b>
        "Press one in your notebook to reread the page on which it was left, where its panel has a dashed blue outline. That costs nothing, but you can’t follow a trace that was found too late to date."
      </p>
      <p>
        <b>"Mind where you’ve looked. "</b>
        "Only a sweetheart will be in the room that you’ve just watched, and the others stay wary of it for two turns more."
      </p>
      <p>
        <b>"Know when to look away. "</b>
        "The sweethearts keep returning to one nook, and a love note will tell you which. Watch it to clear out the others, then watch any other room, and leave them to it."
      </p>
      <p>
        <b>"Have a quiet word. "</b>
        "After a look, you may show one guest in that room a chair, drawer or decoy from your notebook. You have two words an evening, one a page at most, and none on the last page. The heir is above suspicion, and teacups are no offense."
      </p>
      <p>
        <b>"If they left that trace, they’re found out. "</b>
        "A chair is the fortune hunter’s doing. They lie low, and their plot takes no more steps, but it’s still lost if it already had them all. There’s no second word with them, or about their plot."
      </p>
      <p>
        <b>"If they didn’t, they’re offended. "</b>
        "The word is spent, and you stay to write an apology, so your next look has to be at the same room."
      </p>
      <shortcuts.Sheet class="keys" commands={keys.commands}/>
      <footer>
        <button class="primary" on.click={@is_open = false}>"Back to the party"</button>
      </footer>
    </dialog.Dialog>
  }
}
