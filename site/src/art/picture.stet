// The whole drawing for one panel.
import ./furniture { Cabinet, Chair, TeaTable }
import ./people { Person }
import ./rooms { Backdrop }
import ./staging { Actor }
import ../rules/comic { Panel }
import ../rules/plots { Plot }

pub view Picture(panel: Panel) {
  live is_tea_hot = panel.secrets.any(secret => secret.plot == :love_match)
    or panel.clues.any(clue => clue.plot == :love_match and clue.left_on is not none)

  <svg class="ink picture" viewBox="0 0 400 300" aria-hidden="true">
    <g class="scenery">
      <Backdrop room={panel.room}/>
      <TeaTable pairs={signs_of(panel, :love_match)} is_steaming={@is_tea_hot}/>
      <Chair is_moved={signs_of(panel, :bad_match) > 0}/>
      <Cabinet room={panel.room} is_open={panel.is_searched} has_decoy={panel.has_decoy}/>
    </g>
    for actor in staging.actors(panel) { <Standing actor={actor}/> }
  </svg>
}

// A trace is drawn both where it's made and where it's found.
fn signs_of(panel: Panel, plot: Plot) -> Int {
  panel.secrets.count(secret => secret.plot == plot) + panel.clues.count(clue => clue.plot == plot)
}

view Standing(actor: Actor) {
  <g class="actor {actor.entrance.name}" style.translate="{actor.x}px 272px">
    <ellipse rx="27" ry="5" fill="#2a2026" opacity="0.25" stroke="none"/>
    <g class="gait">
      <g transform="scale({if actor.faces_left { -1 } else { 1 }} 1)">
        <Person guest={actor.guest} pose={actor.pose}/>
      </g>
    </g>
  </g>
}
