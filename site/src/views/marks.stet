// The chaperone's red pencil, which rings each trace and gives it its number in the notebook.
import ../rules/clues { Clue }
import ../rules/plots { Plot }

pub view Marks(clues: List<Clue>) {
  for plot in Plot.all if clues.any(clue => clue.plot == plot) {
    <div class="ring {plot.name}">
      <div>
        for clue in clues if clue.plot == plot { <ClueNumber number={clue.number}/> }
      </div>
    </div>
  }
}

// This goes in the corner of the panel where a trace was left.
pub view LeftHere(trace: Int) {
  <span class="left-here">
    <ClueNumber number={trace}/><span class="sr-only">"was left here"</span>
  </span>
}

pub view ClueNumber(number: Int) {
  <span class="clue-number" role="img" aria-label="Trace {number}">"{number}"</span>
}
