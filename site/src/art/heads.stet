// The guests' heads. Each is centered on the origin, with a radius of 22, and turned a little to
// the right.
import ../rules/party { Guest }

pub type Mood = pleasant | angelic | blissful | sly | glum | indignant | sheepish

pub table skin(guest: Guest) -> Literal {
  :augusta => "#f6dcc8"
  :bertie  => "#f9d0ab"
  :cosmo   => "#f2b79b"
  :dolly   => "#f7dab5"
  :ezra    => "#a9744f"
  :farida  => "#d49d68"
}

pub view Head(guest: Guest, mood: Mood) {
  <HairBehind guest={guest}/>
  <circle r="22" fill={skin(guest)}/>
  <g transform="translate(2 1)"><Face mood={mood}/></g>
  <Headwear guest={guest}/>
}

pub view Portrait(guest: Guest, mood: Mood = :pleasant) {
  <svg class="ink portrait" viewBox="-38 -48 76 80" aria-hidden="true">
    <Head guest={guest} mood={mood}/>
  </svg>
}

view Face(mood: Mood) {
  for x in [-8, 8] { <g transform="translate({x} 0)"><Eye mood={mood}/></g> }
  <path class="fine" d="M1 3q4 4-1 5"/>
  match mood {
    :pleasant => <path d="M-5 13q5 4 10 0"/>
    :glum => <path d="M-5 16q5-5 10 0M-13-4l8-3M13-4l-8-3"/>
    :angelic => <circle class="fine" cy="14" r="2.4" fill="#8c3b3b"/>
    :blissful => {
      <path d="M-15 8h3M12 8h3" stroke="#ee6f7d" stroke-width="6" opacity="0.7"/>
      <path class="fine" d="M-6 12q6 10 12 0z" fill="#8c3b3b"/>
    }
    :sly => <path class="fine" d="M-8 12q9 9 18-3q-9 5-18 3M-14-9l10 4M14-9l-10 4" fill="white"/>
    :indignant => {
      <path d="M-16 9h3M13 9h3" stroke="#e0364e" stroke-width="7" opacity="0.7"/>
      <path d="M-15-9l11 5M15-9l-11 5" stroke-width="3"/>
      <path class="fine" d="M-7 19q0-8 7-8t7 8z" fill="#8c3b3b"/>
      <path d="M-30-22l-5-5M-32-14l-6-2M29-22l4-5" stroke="#b8322a"/>
    }
    :sheepish => {
      <path d="M-15 8h3M12 8h3" stroke="#ee6f7d" stroke-width="6" opacity="0.7"/>
      <path class="fine" d="M-13-6l8-3M13-6l-8-3M-7 15q2-3 4.5 0t4.5 0t4.5 0"/>
      <path class="fine sweat" d="M30-14q7 10 0 11q-7-1 0-11" fill="#bfe6f2"/>
    }
  }
}

view Eye(mood: Mood) {
  match mood {
    :pleasant | :glum => <ellipse rx="1.4" ry="2.4" fill="#2a2026"/>
    :angelic => {
      <ellipse class="fine" rx="5" ry="6" fill="white"/>
      <circle cx="1" cy="-3" r="1.4" fill="#2a2026"/>
    }
    :blissful => <path d="M-4 1q4-6 8 0"/>
    :indignant => {
      <circle class="fine" r="4.5" fill="white"/>
      <circle r="0.8" fill="#2a2026"/>
    }
    :sheepish => {
      <circle class="fine" r="4.5" fill="white"/>
      <circle cx="-2" cy="2" r="1.1" fill="#2a2026"/>
    }
    :sly => {
      <path class="fine" d="M-5-2h10a5 5 0 0 1-10 0" fill="white"/>
      <circle cx="2" r="1.2" fill="#2a2026"/>
    }
  }
}

view HairBehind(guest: Guest) {
  match guest {
    :augusta => <path d="M-20-10q-12 4-8 12q-4 12 10 12h36q14 0 10-12q4-8-8-12" fill="#dedbe3"/>
    :bertie => <ellipse cy="2" rx="28" ry="7" fill={skin(guest)}/>
    :cosmo => <path d="M-16-14q-14 0-10 8q-6 8 6 12h40q12-4 6-12q4-8-10-8" fill="white"/>
    :dolly => <path d="M-27 18q-6-46 27-46t27 46z" fill="#33262e"/>
    :ezra => <path
      d="M-20 6q-12-6-7-15q-4-12 8-15q4-11 16-7q12-6 18 5q14 2 12 16q6 10-7 16"
      fill="#3d3238"
    />
    :farida => <path d="M-25 17q-6-45 25-45t25 45q-4 5-8 0h-34q-4 5-8 0" fill="#7b4a2b"/>
  }
}

view Headwear(guest: Guest) {
  match guest {
    :augusta => {
      <path d="M2-22q-4-28 26-24q-4 18-26 24" fill="#f5e6ff"/>
      <path d="M-24-5q-3-25 24-25t24 25q-12-2-21-9q-12 8-27 9" fill="#8046a8"/>
      <circle cx="3" cy="-18" r="4.5" fill="#5fd0c5"/>
    }
    :bertie => {
      <path d="M-22-4q0-14 22-14t22 12q-8-1-12-6q-6 6-12 1q-8 6-20 7" fill="#d9742e"/>
      <g transform="rotate(-8)">
        <path d="M-18-17v-16h38v16" fill="#f6df94"/>
        <path d="M-18-18v-6h38v6z" fill="#2f5fa8"/>
        <rect x="-30" y="-18" width="62" height="5" rx="2.5" fill="#f6df94"/>
      </g>
    }
    :cosmo => {
      <circle cx="10" cy="1" r="7.5" stroke="#9c6f12"/>
      <path
        class="fine"
        d="M3 9q-10-3-15 2q-6 2-10-4q0 15 25 6q25 9 25-6q-4 6-10 4q-5-5-15-2"
        fill="white"
      />
      <path d="M-11-15q5-4 11-4" stroke="white"/>
    }
    :dolly => {
      <path d="M-23-6q0-20 23-20t23 20q-23-5-46 0" fill="#33262e"/>
      <path d="M-23-14q23-7 46 0" stroke="#f277a6" stroke-width="5"/>
      <circle cx="-21" cy="-14" r="8" fill="#f277a6"/>
      <circle class="fine" cx="-21" cy="-14" r="3" fill="#ffe58a"/>
    }
    :ezra => {
      <path d="M-21-8q4-17 21-17t21 17q-21-12-42 0M-5 20q7-2 14 0l-7 10z" fill="#3d3238"/>
      <g stroke="#ffe9a8"><circle cx="-6" cy="1" r="7.5"/><circle cx="10" cy="1" r="7.5"/></g>
    }
    :farida => {
      <path d="M-23-3q-1-24 23-24t23 24q-23-14-46 0" fill="#7b4a2b"/>
      for x in [-15, 3] {
        <rect x={x} y="-24" width="16" height="12" rx="5" fill="#bfe6f2"/>
      }
    }
  }
}
