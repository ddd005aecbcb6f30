// Every room has a tea table, a chair, and a cabinet with a treasure on it. Each of those can show
// the trace of one plot.
import ./treasures { Decoy, Treasure }
import ../rules/house { Room }

// Each meeting of the sweethearts adds a pair of cups to the stack.
pub view TeaTable(pairs: Int, is_steaming: Bool) {
  // A tall stack nests more tightly, which keeps its steam below the balloons.
  live rise = if pairs > 4 { 40 / (pairs - 1) } else { 12 }

  <g transform="translate(40 176)">
    <path d="M-3 6h6v30l14 8h-34l14-8z" fill="#8a5630"/>
    <path d="M-30 0h60l2 12q-8 6-16 0q-8 6-16 0q-8 6-16 0q-8 6-16 0z" fill="white"/>
    for pair in 0..pairs {
      <g class="teacups" transform="translate({pair % 2 * 3} {-pair * @rise})">
        for x in [-15, 13] {
          <Teacup x={x} is_steaming={is_steaming and pair == pairs - 1}/>
        }
      </g>
    }
  </g>
}

pub view Teacup(x: Int, is_steaming: Bool) {
  <g class="fine" transform="translate({x} 0)">
    <path d="M8-13q9 1 0 7"/>
    <path d="M-9-16h18q0 13-9 13t-9-13M-12-3h24l-4 3h-16z" fill="white"/>
    <path d="M-7-12h14" stroke="#e0527a" stroke-width="2.5"/>
    if is_steaming {
      <path class="steam" d="M0-21q-6-6 0-11t0-11" stroke="white" stroke-width="3"/>
    }
  </g>
}

// The chair stands against the wall, until someone drags it out for a private word.
pub view Chair(is_moved: Bool) {
  if is_moved {
    <path d="M82 220q-4 30-40 56M106 220q-2 36-40 62" stroke-dasharray="5 6" opacity="0.6"/>
    <g class="moved-chair" transform="translate(40 288) rotate(7) scale(1.1)"><ChairShape/></g>
  } else {
    <g transform="translate(94 218)"><ChairShape/></g>
  }
}

pub view ChairShape() {
  <path d="M-15-22h5L-11 0h-3zM15-22h-5L11 0h3zM-8-40h16v14H-8z" fill="#8a5630"/>
  <ellipse cy="-48" rx="14" ry="16" fill="#8a5630"/>
  <ellipse class="fine" cy="-48" rx="9" ry="11" fill="#d9604f"/>
  <rect x="-18" y="-29" width="36" height="9" rx="4" fill="#d9604f"/>
}

pub view Cabinet(room: Room, is_open: Bool, has_decoy: Bool) {
  <g transform="translate(360 150)">
    <path d="M-29 4h58v68h-7l-2-7h-40l-2 7h-7z" fill="#b57a45"/>
    <rect x="-33" width="66" height="6" fill="#8a5630"/>
    for y in [12, 38] {
      <rect class="fine" x="-23" y={y} width="46" height="21" fill="#cf9a60"/>
      <circle class="fine" cy={y + 10} r="2.5" fill="#ffd23f"/>
    }
    if is_open {
      <g class="open-drawer" transform="translate(-4 56)"><OpenDrawer/></g>
    }
    if has_decoy { <g class="decoy"><Decoy room={room}/></g> } else { <Treasure room={room}/> }
  </g>
}

pub view OpenDrawer() {
  <path d="M-19-18h46L25-4h-54z" fill="#55341f"/>
  <path
    class="fine"
    d="M-20-2l-5-19l20-5l5 24zM0-2l6-24l19 6l-5 18zM-25-21l12 6l8-11"
    fill="white"
  />
  <rect x="-29" y="-4" width="54" height="22" fill="#cf9a60"/>
  <circle class="fine" cx="-2" cy="7" r="3" fill="#ffd23f"/>
}
