// Who speaks in a panel, and what they say.
import ./small_talk
import ../rules/comic { Panel }
import ../rules/party { Guest, Party }

pub data Line { key speaker: Guest, words: Text }

// There's room for two balloons, so the two guests in the middle do the talking.
pub fn lines(party: Party, panel: Panel) -> List<Line> {
  if panel.light != :watched or panel.figures.is_empty() { return [] }

  cue = party.number + panel.turn
  middle = (panel.figures.size - 1) / 2
  speaker = panel.figures[middle].guest
  opening = Line { speaker, words: small_talk.remark(speaker, cue) }
  listener = panel.figures.get(middle + 1)?.guest else return [opening]
  [opening, Line { speaker: listener, words: small_talk.reply(listener, cue) }]
}
