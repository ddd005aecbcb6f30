// Each plot's trace, drawn small.
import ./furniture { ChairShape, OpenDrawer, Teacup }
import ./treasures { Decoy }
import ../rules/plots { Plot }

pub view Emblem(plot: Plot) {
  <svg class="ink emblem" viewBox="-34 -66 68 68" aria-hidden="true">
    match plot {
      :love_match => {
        <g transform="translate(-1 -18) scale(1.25)">
          for x in [-14, 13] { <Teacup x={x} is_steaming={true}/> }
        </g>
      }
      :bad_match => <g transform="translate(0 -6) scale(0.8)"><ChairShape/></g>
      :snooping => <g transform="translate(1 -29) scale(0.9)"><OpenDrawer/></g>
      :swapping => <g transform="translate(0 -8)"><Decoy room={:library}/></g>
    }
  </svg>
}
