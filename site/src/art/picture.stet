// The whole drawing for one panel.
import ./furniture { Cabinet, Chair, TeaTable }
import ./people { Person }
import ./rooms { Backdrop }
import ./staging { Actor }
import ../rules/comic { Panel }

pub view Picture(panel: Panel) {
  <svg class="ink picture" viewBox="0 0 400 300" aria-hidden="true">
    <g class="scenery">
      <Backdrop room={panel.room}/>
      <TeaTable pairs={panel.pairs_of_cups} is_steaming={panel.is_tea_hot}/>
      <Chair is_moved={panel.is_chair_moved}/>
      <Cabinet room={panel.room} is_open={panel.is_searched} has_decoy={panel.has_decoy}/>
    </g>
    for actor in staging.actors(panel) { <Standing actor={actor}/> }
  </svg>
}

view Standing(actor: Actor) {
  <g class="actor {actor.entrance.name}" style.translate="{actor.x}px 272px">
    <ellipse rx="27" ry="5" fill="#2a2026" opacity="0.25" stroke="none"/>
    <g class="gait">
      <g transform="scale({if actor.faces_left { -1 } else { 1 }} 1)">
        <Person guest={actor.guest} pose={actor.pose}/>
      </g>
    </g>
  </g>
}
