// The backdrop of each room. A panel is 400 by 300, and its wall meets its floor at 205.
import ../rules/house { Room }

pub view Backdrop(room: Room) {
  match room {
    :library => <Library/>
    :drawing_room => <DrawingRoom/>
    :music_room => <MusicRoom/>
    :conservatory => <Conservatory/>
    :gallery => <Gallery/>
    :terrace => <Terrace/>
  }
}

view Shell(wall: Literal, floor: Literal) {
  <rect x="-4" y="-4" width="408" height="209" fill={wall}/>
  <rect x="-4" y="205" width="408" height="99" fill={floor}/>
  for board in -4..=4 {
    <path class="faint" d="M{200 + board * 46} 205L{200 + board * 74} 300"/>
  }
}

view Paneling(color: Literal) {
  <rect x="-4" y="158" width="408" height="47" fill={color}/>
  for panel in 0..8 {
    <rect class="faint" x={8 + panel * 50} y="167" width="34" height="28"/>
  }
}

view Rug(color: Literal) {
  <ellipse cx="200" cy="262" rx="140" ry="27" fill={color}/>
  <ellipse cx="200" cy="262" rx="122" ry="19" stroke="#fff3d6" stroke-dasharray="2 7"/>
}

view Stars(count: Int) {
  for star in 0..count {
    <circle
      cx={(star * 137 + 30) % 400}
      cy={12 + star * 53 % 110}
      r={1 + star % 2}
      fill="#fff3c4"
      stroke="none"
    />
  }
}

view Library() {
  <Shell wall="#8fb596" floor="#c8955c"/>
  <Paneling color="#a8713f"/>
  <rect x="118" y="26" width="190" height="179" fill="#8a5630"/>
  <rect x="112" y="18" width="202" height="10" fill="#a8713f"/>
  for shelf in 0..4 {
    bottom = 68 + shelf * 42
    <rect x="126" y={bottom - 34} width="174" height="34" fill="#55341f"/>
    for book in 0..14 {
      height = 21 + (book * 7 + shelf * 5) % 10
      hue = (book * book * 47 + shelf * 90) % 230
      <rect
        class="fine"
        x={129 + book * 12}
        y={bottom - height}
        width="12"
        height={height}
        fill="hsl({hue} 36% 58%)"
      />
    }
  }
  <circle cx="56" cy="92" r="29" fill="#d9a93f"/>
  <circle cx="56" cy="92" r="22" fill="#f6ead0"/>
  <path class="fine" d="M41 98h30l-6 8h-18zM56 95V76l12 19zM53 95V82l-9 13z" fill="#a8713f"/>
  <Rug color="#b9534a"/>
}

view DrawingRoom() {
  <Shell wall="#f2b8ae" floor="#d2a56e"/>
  for stripe in 0..14 {
    <path d="M{8 + stripe * 30} 0V158" stroke="#f8d3c8" stroke-width="11"/>
  }
  <Paneling color="#fbefd9"/>
  <ellipse cx="210" cy="64" rx="44" ry="34" fill="#d9a93f"/>
  <ellipse cx="210" cy="64" rx="36" ry="27" fill="#d7ecec"/>
  <path d="M194 70l18-20M205 76l18-20" stroke="white"/>
  <rect x="154" y="120" width="112" height="85" fill="#fffaf0"/>
  <rect x="146" y="112" width="128" height="9" fill="#fffaf0"/>
  <path d="M176 205v-42q34-30 68 0v42z" fill="#4a3030"/>
  <path
    class="fine"
    d="M190 204q-8-16 6-28q0 10 6 10q-2-18 10-28q2 18 10 22q4-2 4-8q12 18 2 32z"
    fill="#f7a23b"
  />
  for x in [156, 264] {
    <path class="fine" d="M{x - 3} 112V90h6v22z" fill="white"/>
    <path class="fine" d="M{x} 88q-7-5 0-14q7 9 0 14" fill="#ffd23f"/>
  }
  <rect x="26" y="66" width="62" height="48" fill="#d9a93f"/>
  <path class="fine" d="M32 72h50v36H32z" fill="#cfe6ee"/>
  <path class="fine" d="M32 108v-10q12-14 24-2q14-10 26 0v12z" fill="#8fb596"/>
  <Rug color="#7fa9b8"/>
}

view MusicRoom() {
  <Shell wall="#c3b3e0" floor="#dcb57c"/>
  <Paneling color="#9a86c2"/>
  <path d="M28 140V78a28 28 0 0 1 56 0v62z" fill="#41528f"/>
  <path d="M56 50v90M28 98h56" stroke="#fbefd9"/>
  <path d="M16 44h36q-4 42-24 58l6 46H16zM96 44H60q4 42 24 58l-6 46h18z" fill="#e9bd52"/>
  <path d="M150 140L290 66q14 10 4 22l-96 52z" fill="#5c4d70"/>
  <path d="M274 99v41"/>
  <path d="M140 168h10l-2 48h-6zM284 168h10l-2 48h-6zM132 140h150q20 0 20 28H132z" fill="#4a3d5c"/>
  <rect x="126" y="152" width="90" height="12" fill="white"/>
  <path d="M132 156h80" stroke-width="7" stroke-dasharray="3 4" stroke-linecap="butt"/>
  <path d="M200 0v44M168 32q4 22 32 12q28 10 32-12"/>
  for x in [168, 200, 232] { <circle cx={x} cy="29" r="8" fill="#fff3c4"/> }
  <Rug color="#d98a9c"/>
}

view Palm(x: Int, y: Int) {
  <g transform="translate({x} {y})">
    <path d="M-3 0h6l2 {190 - y}h-10z" fill="#a8713f"/>
    for leaf in -3..=3 {
      <path d="M0 0q-16-30 0-60q16 30 0 60v-46" transform="rotate({leaf * 38})" fill="#62ad6b"/>
    }
  </g>
  <path d="M{x - 18} 184h36l-6 30h-24z" fill="#d77b4f"/>
}

view Conservatory() {
  <Shell wall="#5c9aa6" floor="#e8d9b5"/>
  <Stars count={12}/>
  for pane in 0..5 {
    <path
      d="M{pane * 80} 170V60a40 40 0 0 1 80 0v110m-40 0V20m-40 70h80"
      stroke="#eef7ea"
      stroke-width="4"
    />
  }
  <Paneling color="#dcebd2"/>
  <path class="faint" d="M0 228h400M0 260h400"/>
  <Palm x={128} y={112}/>
  <Palm x={272} y={96}/>
}

view Ancestor(x: Int, coat: Literal) {
  <g transform="translate({x} 46)">
    <path class="fine" d="M-22 0L0-18L22 0"/>
    <rect x="-32" width="64" height="80" fill="#d9a93f"/>
    <g class="fine">
      <rect x="-25" y="7" width="50" height="66" fill="#56614f"/>
      <path d="M-20 73q0-24 20-24t20 24z" fill={coat}/>
      <path d="M-16 48q-6-34 16-34t16 34z" fill="#ece6da"/>
      <ellipse cy="36" rx="10" ry="13" fill="#e8c3a0"/>
      <path d="M-6 33h3M3 33h3M-3 43q3-2 6 0"/>
    </g>
  </g>
}

view Gallery() {
  <Shell wall="#eec879" floor="#b98a62"/>
  <Paneling color="#b8654d"/>
  <path d="M0 28h400"/>
  <Ancestor x={70} coat="#5673a8"/>
  <Ancestor x={170} coat="#b9534a"/>
  <Ancestor x={270} coat="#86629c"/>
  <Rug color="#628f86"/>
}

view Terrace() {
  <Shell wall="#4d5fa3" floor="#bcc0d2"/>
  <Stars count={22}/>
  <circle cx="270" cy="60" r="42" fill="#6273b3" stroke="none"/>
  <circle cx="270" cy="60" r="29" fill="#fff3c4"/>
  <path class="faint" d="M256 52a5 5 0 1 0 6-5M274 70a6 6 0 1 0 8-7"/>
  <path d="M-4 205v-70q30-30 64-4q40-24 80 4q70-18 130 2q60-30 134-6v74z" fill="#356069"/>
  for post in 0..16 {
    <path
      class="fine"
      d="M{8 + post * 25} 164h9q-4 8 2 20q3 8-2 16h-9q-5-8-2-16q6-12 2-20"
      fill="#e6e4ec"
    />
  }
  <path d="M-4 156h408v9H-4zM-4 198h408v8H-4z" fill="#e6e4ec"/>
  <path class="faint" d="M0 230h400M0 262h400"/>
  <path class="fine" d="M0 70Q100 76 200 0"/>
  for (x, y) in [(30, 79), (85, 69), (140, 47)] key x {
    <ellipse cx={x} cy={y} rx="9" ry="10" fill="#f7a23b"/>
    <ellipse class="fine" cx={x} cy={y} rx="4" ry="10" fill="#ffd98a"/>
  }
}
