// Who speaks in a panel, and what they say. There's room for two balloons.
import ./secrets
import ./small_talk
import ../rules/comic { Panel }
import ../rules/party { Guest, Party }

pub data Line { key speaker: Guest, words: Text }

pub fn lines(party: Party, panel: Panel) -> List<Line> {
  // Nothing is overheard in a room that isn't watched, until the reprint.
  claim if panel.light is :open | :hidden { result.is_empty() }

  // Watched guests do talk, and it's all their own small talk.
  claim if panel.light == :watched {
    result.is_empty() == panel.figures.is_empty() and every line in result {
      small_talk.is_small_talk(line.speaker, line.words)
        and panel.figures.any(figure => figure.guest == line.speaker)
    }
  }

  if panel.figures.is_empty() { return [] }

  cue = party.number + panel.turn
  match panel.light {
    :open | :hidden => []
    :watched => polite_lines(panel, cue)
    :revealed => candid_lines(party, panel, cue)
  }
}

// Until the reprint, who speaks and which line they pick depend on no role, step or nook. A party's
// number deals its secrets, so this compares parties with different numbers too.
pub proof fn talk_keeps_the_secrets(party: Party, panel: Panel, other_party: Party, twin: Panel) {
  require panel.light != :revealed and twin.light == panel.light
  require other_party.number + twin.turn == party.number + panel.turn
  require twin.figures.map(figure => figure.guest) == panel.figures.map(figure => figure.guest)

  claim if lines(party, panel) returns said and lines(other_party, twin) returns other_said {
    said == other_said
  }
}

// The two guests in the middle do the talking.
fn polite_lines(panel: Panel, cue: Size) -> List<Line> {
  middle = (panel.figures.size - 1) / 2
  speaker = panel.figures[middle].guest
  opening = Line { speaker, words: small_talk.remark(speaker, cue) }
  listener = panel.figures.get(middle + 1)?.guest else return [opening]
  [opening, Line { speaker: listener, words: small_talk.reply(listener, cue) }]
}

fn candid_lines(party: Party, panel: Panel, cue: Size) -> List<Line> {
  if panel.steps.first() is some(step) {
    return secrets.speeches(step).map(((role, words)) => Line { speaker: party.guest(role), words })
  }

  found_out = panel.figures.filter(figure => figure.is_found_out)
  if not found_out.is_empty() {
    speaker = found_out[cue % found_out.size].guest
    return [Line { speaker, words: secrets.regret(party.role(speaker), cue) }]
  }

  sweethearts = panel.figures.filter(figure => party.role(figure.guest).is_sweetheart())
  if sweethearts.size == 2 and panel.figures.size > 2 {
    return [Line { speaker: sweethearts[cue % 2].guest, words: "If only we were alone…" }]
  }

  speaker = panel.figures[panel.figures.size / 2].guest
  [Line { speaker, words: secrets.aside(party.role(speaker), cue) }]
}
