// The guests at full length. Each stands on the origin, facing right.
import ./heads { Head, Mood, skin }
import ../rules/party { Guest }

// A pose gives the face, and where each hand is.
pub table Pose | mood: Mood | left_hand: (Int, Int) | right_hand: (Int, Int) {
  at_ease      | :pleasant  | (-23, -44)            | (23, -44)
  innocent     | :angelic   | (-3, -60)             | (3, -60)
  smitten      | :blissful  | (0, -66)              | (31, -62)
  wooing       | :sly       | (-18, -50)            | (31, -70)
  flattered    | :blissful  | (-3, -68)             | (5, -68)
  plotting     | :sly       | (-2, -66)             | (6, -64)
  peering      | :sly       | (-18, -50)            | (30, -80)
  pocketing    | :sly       | (-20, -76)            | (36, -96)
  sheepish     | :sheepish  | (-4, -44)             | (24, -92)
}

table cloth(guest: Guest) -> Literal {
  :augusta => "#8046a8"
  :bertie  => "#f2b530"
  :cosmo   => "#cf3b31"
  :dolly   => "#f277a6"
  :ezra    => "#3a7cc4"
  :farida  => "#3f9455"
}

pub view Person(guest: Guest, pose: Pose) {
  if pose == :pocketing { <Sack/> }
  <Clothes guest={guest}/>
  <Arm guest={guest} side={-1} hand={pose.left_hand}/>
  <Arm guest={guest} side={1} hand={pose.right_hand}/>
  <g transform="translate(0 -106)"><Head guest={guest} mood={pose.mood}/></g>
  <Prop pose={pose}/>
}

// The sleeve is a thick line, drawn over a thicker one that outlines it.
view Arm(guest: Guest, side: Int, hand: (Int, Int)) {
  live line = "M{side * 14} -77Q{side * 27} -56 {hand.0} {hand.1}"

  <path d={@line} stroke-width="11"/>
  <path d={@line} stroke-width="7" stroke={cloth(guest)}/>
  <circle cx={hand.0} cy={hand.1} r="5" fill={skin(guest)}/>
}

view Legs(color: Literal) {
  <path d="M-14-44h28l-2 40H3L0-34L-3-4h-9z" fill={color}/>
  <path d="M-3 0v-5h-9q-7 1-7 5zM3 0v-5h9q7 1 7 5z" fill="#2a2026"/>
}

view Clothes(guest: Guest) {
  live color = cloth(guest)

  match guest {
    :augusta => {
      <path d="M-13-85q-10 14-4 30q-10 26-10 53q27 6 54 0q0-27-10-53q6-16-4-30z" fill={@color}/>
      <path d="M-24-14q24 6 48 0M-15-53h30" stroke="#d8b8f0"/>
      <path d="M-10-84q10 30 20 0" stroke="white" stroke-width="4" stroke-dasharray="0.1 5"/>
    }
    :bertie => {
      <Legs color="#fffaf0"/>
      <path d="M-14-85l-4 47h36l-4-47z" fill={@color}/>
      <path d="M-10-80l-2 40M-3-66v26M4-66v26M10-80l2 40" stroke="#c96a1e"/>
      <path class="fine" d="M-7-85l7 20l7-20z" fill="white"/>
      <path class="fine" d="M-7-83v8l14-8v8z" fill="#2f5fa8"/>
    }
    :cosmo => {
      <Legs color="#2f3b5e"/>
      <path d="M-14-85q-16 26-5 49h38q11-23-5-49z" fill={@color}/>
      <path class="fine" d="M-22-52h44v7h-44z" fill="white"/>
      <path d="M1-77v20" stroke="#ffd23f" stroke-width="4" stroke-dasharray="0.1 8"/>
    }
    :dolly => {
      <Legs color={skin(guest)}/>
      <path d="M-12-85l-7 61h38l-7-61z" fill={@color}/>
      <path
        d="M-16-29h33M-15-41h31"
        stroke="#ffe0ec"
        stroke-width="7"
        stroke-dasharray="1.5 3"
        stroke-linecap="butt"
      />
      <path class="fine" d="M-7-85l7 14l7-14z" fill={skin(guest)}/>
    }
    :ezra => {
      <Legs color="#5d5a68"/>
      <path d="M-14-85l-6 59l17-4l3-14l3 14l17 4l-6-59z" fill={@color}/>
      <path class="fine" d="M-8-85l8 34l8-34z" fill="#f6ead0"/>
    }
    :farida => {
      <Legs color="#dcc391"/>
      <path d="M-13-20h11L-3-4h-9zM13-20H2L3-4h9z" fill="#7b4a2b"/>
      <path d="M-14-85l-3 44h34l-3-44zM-16-49h32" fill={@color}/>
      <path d="M14-87H-12q-10 4-20-2l3 8l-5 6q14 2 22-4q12 6 26 0z" fill="white"/>
    }
  }
}

view Sack() {
  <path d="M-20-78q-30 0-30 28q2 18 22 14q16-6 8-42l8-8l-12-2z" fill="#c9a36a"/>
  <path class="fine" d="M-42-56h9v9h-9z" fill="#a8713f"/>
}

view Prop(pose: Pose) {
  match pose {
    :innocent => {
      <g class="halo">
        <ellipse cy="-152" rx="17" ry="5" stroke-width="7"/>
        <ellipse cy="-152" rx="17" ry="5" stroke="#ffdf4f" stroke-width="4"/>
      </g>
    }
    :smitten => <path class="heart" d="M28-134l-9-10a5 5 0 0 1 9-7a5 5 0 0 1 9 7z" fill="#ee4466"/>
    :wooing => {
      <g class="rose">
        <path d="M31-68l5-22" stroke="#1f5a34" stroke-width="3"/>
        <circle cx="37" cy="-94" r="7" fill="#e0364e"/>
        <path class="fine" d="M34-94a3 3 0 1 1 3 3"/>
        <circle cx="-24" cy="-148" r="10" fill="#ffdf4f"/>
        <text x="-24" y="-143" font-size="15">"£"</text>
      </g>
    }
    :peering => {
      <g class="lens">
        <path d="M28-76l8-16" stroke-width="5"/>
        <circle cx="41" cy="-102" r="13" fill="#d9f1fa" fill-opacity="0.8" stroke-width="3.5"/>
      </g>
    }
    :at_ease | :flattered | :plotting | :pocketing | :sheepish => {}
  }
}
