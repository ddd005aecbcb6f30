// The chaperone's red pencil, which rings each trace and gives it its number in the notebook.
import ../rules/clues { Clue }
import ../rules/plots { Plot }

pub view Marks(clues: List<Clue>) {
  for plot in Plot.all if clues.any(clue => clue.plot == plot) {
    <div class="ring {plot.name}">
      <div>
        for clue in clues if clue.plot == plot { <ClueNumber number={clue.number}/> }
      </div>
    </div>
  }
}

pub view ClueNumber(number: Int) {
  <span class="clue-number" role="img" aria-label="Trace {number}">"{number}"</span>
}
