import widgets/tooltips
import ./game
import ./views/ending { Ending }
import ./views/notebook { Notebook }
import ./views/stage { Stage }

view Page() {
  <main class="light">
    <header><h1>"Wherever You " <em>"Aren’t"</em> " Looking"</h1></header>
    if game.phase == :midnight {
      <Ending evening={game.evening}/>
    } else {
      <div class="desk">
        <Stage/>
        <Notebook evening={game.evening}/>
      </div>
    }
    <tooltips.Tooltips/>
  </main>
}
