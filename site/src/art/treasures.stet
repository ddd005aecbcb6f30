// Each room's treasure, and the decoy that the magpie leaves in its place. They stand on the
// origin.
import ../rules/house { Room }

pub view Treasure(room: Room) {
  <Stand room={room}/>
  match room {
    :library => {
      <circle cy="-30" r="18" fill="#7fc3e0"/>
      <path
        class="fine"
        d="M-12-40q10-4 10 4t-4 8q4 10-2 10q-2-10-7-12zM5-42q10 2 9 12q-8 4-9-12"
        fill="#e9d98a"
      />
    }
    :drawing_room => {
      <path d="M-24 0v-7q8-2 8-18a16 18 0 0 1 32 0q0 16 8 18v7z" fill="#f0bd3c"/>
      <circle cy="-24" r="11" fill="white"/>
      <path d="M0-31v7l5 3"/>
    }
    :music_room => {
      <path d="M0-1q-20 0-13-17q6-3 2-8q-4-13 11-13t11 13q-4 5 2 8q7 17-13 17" fill="#d9742e"/>
      <path d="M0-12v-42M-4-52h8" stroke-width="4"/>
      <path class="fine" d="M-6-22v8M6-22v8"/>
    }
    :conservatory => {
      <path d="M0-14q-6-28 12-36" stroke="#1f5a34" stroke-width="3"/>
      for (x, y) in [(-8, -31), (0, -48), (16, -45)] key x {
        <path
          class="fine"
          d="M{x - 3} {y - 3}a4 4 0 1 1 6 0a4 4 0 1 1 0 6a4 4 0 1 1-6 0a4 4 0 1 1 0-6"
          fill="#f9a8dc"
        />
        <circle cx={x} cy={y} r="2" fill="#ffd23f" stroke="none"/>
      }
    }
    :gallery => {
      <path d="M-9 0q-18-26 3-38v-7l-4-5h20l-4 5v7q21 12 3 38z" fill="white"/>
      <path d="M-12-24q4-7 8 0t8 0t8 0M-9-9H9M-4-42h8" stroke="#2f5fa8" stroke-width="3"/>
    }
    :terrace => <path
      d="M-26-7h20v2h16v2h14v6H10v2H-6v2h-20zM-6-5V5M10-3v6"
      transform="translate(0 -28) rotate(24)"
      fill="#f0bd3c"
    />
  }
}

pub view Decoy(room: Room) {
  <Stand room={room}/>
  match room {
    :library => {
      <circle cy="-30" r="17" fill="#c5e59a"/>
      <path
        d="M2-12q-26 0-23-28q18 2 23 28q22-4 19-26q-14 4-19 26M-6-45q10 6 10 18"
        fill="#7fc060"
      />
    }
    :drawing_room => {
      <path d="M-24 0v-18l34-18q12 4 14 14V0zM-24-18l48-4" fill="#ffdf63"/>
      for (x, y) in [(-13, -9), (2, -13), (14, -7)] key x {
        <circle class="fine" cx={x} cy={y} r="3.5" fill="#dba62c"/>
      }
    }
    :music_room => {
      <path d="M-3-34v-12q-7-8 3-7q10-1 3 7v12" fill="white"/>
      <path d="M-5-38q-28 37 5 37t5-37z" fill="#c9604a"/>
      <ellipse class="fine" cy="-11" rx="12" ry="8" fill="#f9b4b0"/>
    }
    :conservatory => {
      <path d="M-5-32l-13-22l8-2l8 16v-20h7v20l9-15l6 4L5-32z" fill="#62ad6b"/>
      <path d="M-5-14v-18H5v18z" fill="#f4fbe4"/>
    }
    :gallery => <path d="M16 0v-46H-6v28q-20 2-20 18zM-25-5h41M-6-39h22" fill="#3f9455"/>
    :terrace => {
      <g transform="translate(0 -28) rotate(24)">
        <rect x="-30" y="-7" width="60" height="14" rx="7" fill="#e5b46e"/>
        <path d="M-18 2l5-5M-6 2l5-5M6 2l5-5M17 2l5-5" stroke="#fff3d6"/>
      </g>
    }
  }
}

view Stand(room: Room) {
  match room {
    :library => <path d="M-12 0l10-6v-8h4v8l10 6z" fill="#f0bd3c"/>
    :conservatory => <path d="M-9 0l-3-15h24L9 0z" fill="#d77b4f"/>
    :terrace => <path d="M-12 0L0-24L12 0M0-24V0" stroke-width="3"/>
    :drawing_room | :music_room | :gallery => {}
  }
}
