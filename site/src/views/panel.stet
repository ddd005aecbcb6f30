// One framed panel: its picture, with the lettering laid over it as HTML.
import ./balloons { Balloons }
import ../art/picture { Picture }
import ../art/staging { percent_across }
import ../game
import ../rules/comic { Panel }

pub view Frame(panel: Panel, children: view()) {
  <div
    class="frame {panel.room.name}"
    data-light={panel.light.name}
    role="group"
    aria-label={panel.room.title}
  >
    <Picture panel={panel}/>
    <span class="room-name">{panel.room.title}</span>
    for actor in staging.actors(panel) {
      <span
        class="name-tag"
        class.crowded={panel.figures.size > 4}
        style.left="{percent_across(actor.x)}%"
      >
        {actor.guest.first_name}
      </span>
    }
    <Balloons party={game.evening.party} panel={panel}/>
    children()
  </div>
}
