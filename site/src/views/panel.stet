// One framed panel: its picture, with the lettering laid over it as HTML.
import icons { Icon }
import ./balloons { Balloons }
import ./lineup { Badge }
import ./marks { Marks }
import ../art/picture { Picture }
import ../art/staging { percent_across }
import ../game
import ../rules/comic { Panel }

pub view Frame(panel: Panel, children: view(), ...div) {
  <div
    class="frame {panel.room.name}"
    data-light={panel.light.name}
    role="group"
    aria-label={panel.room.title}
    ...
  >
    <Picture panel={panel}/>
    <RoomName panel={panel}/>
    for actor in staging.actors(panel) {
      <span
        class="name-tag"
        class.crowded={panel.figures.size > 4}
        style.left="{percent_across(actor.x)}%"
      >
        {actor.guest.first_name}
        <Badge suspicion={game.badge(actor.guest)}/>
      </span>
    }
    <Balloons party={game.evening.party} panel={panel}/>
    if panel.light == :hidden and not panel.figures.is_empty() {
      <span class="meanwhile">"Meanwhile…"</span>
    }
    <Marks traces={panel.traces}/>
    children()
  </div>
}

view RoomName(panel: Panel) {
  live turns_ago = 4 - panel.eyes

  <span class="room-name">
    {panel.room.title}
    if panel.is_known_nook {
      <span class="nook" role="img" aria-label="The sweethearts’ nook">
        <Icon name={icons.heart}/>
      </span>
    }
  </span>
  if panel.eyes > 0 and panel.light == :open {
    <span class="eyes" role="img" aria-label="Watched {@turns_ago.with_noun("turn", "turns")} ago">
      for _ in 0..panel.eyes { <Icon name={icons.eye}/> }
    </span>
  }
}
