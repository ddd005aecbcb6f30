// Speech balloons. Two speakers' balloons open away from each other, so they never overlap.
import ../art/staging { percent_across }
import ../rules/comic { Panel }
import ../rules/party { Party }
import ../script/dialogue

pub view Balloons(party: Party, panel: Panel) {
  live lines = dialogue.lines(party, panel)
  live speakers =
    staging.actors(panel).filter(actor => @lines.any(line => line.speaker == actor.guest))

  for index, actor in @speakers {
    line = @lines.first_where(it => it.speaker == actor.guest) else continue
    <p
      class="balloon"
      class.leftward={@speakers.size == 2 and index == 0}
      class.rightward={index == 1}
      style.--speaker="{percent_across(actor.x)}%"
    >
      <span class="sr-only">"{actor.guest.first_name}: "</span>{line.words}
    </p>
  }
}
