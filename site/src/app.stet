import widgets/dialog
import widgets/toasts
import widgets/tooltips
import ./game
import ./invitations
import ./keys
import ./scrolling { Landmark }
import ./views/ending { Ending }
import ./views/help { Help }
import ./views/notebook { Notebook }
import ./views/stage { Stage }
import ./views/unsaved { Unsaved }
import ./views/word { WordDialog }

// Nothing that the player has done is replaced until they've been asked, and have agreed.
claim before game.start(_) { not game.has_begun or dialog.confirm returned true }

view Page() {
  <main id={Landmark.top.name} class="light" on.keydown={keys.press(event)}>
    <header>
      <h1>"Wherever You " <em>"Aren’t"</em> " Looking"</h1>
      <span class="issue">"Party No. {game.evening.party.number}"</span>
      <Help/>
      <button on.click={invitations.go_to_another()}>"New party"</button>
    </header>
    if game.phase == :midnight {
      <Ending evening={game.evening}/>
    } else {
      <div class="desk" key={game.evening.party.number}>
        <Stage/>
        <Notebook evening={game.evening}/>
      </div>
    }
    if game.is_unsaved { <Unsaved/> }
    <WordDialog/>
    <dialog.ConfirmDialog/>
    <toasts.ToastList/>
    <tooltips.Tooltips/>
  </main>
}
