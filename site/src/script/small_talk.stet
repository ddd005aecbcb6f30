// What the guests say while they're watched. It depends on who they are, and never on their roles.
import ../rules/party { Guest }

// Each guest has a remark for every turn, so nobody opens with the same one twice in an evening.
const remarks: List<List<Text>> = [
  [
    "One so seldom sees a really good doily.",
    "In my day, ceilings were higher.",
    "I was just admiring the wainscot.",
    "The vicar’s knee is much improved.",
    "I have never cared for Thursdays.",
    "Such a sensible soup, I thought.",
    "I hear that beige is coming back.",
    "My sister has taken up moss.",
    "One does like a firm cushion.",
    "I never gossip. I merely listen.",
    "The bishop sends his regards.",
    "How very punctual the dusk was.",
  ],
  [
    "Ripping weather, what?",
    "Just standing here. Love standing.",
    "I once nearly read a book.",
    "Jolly clever things, spoons.",
    "I say, is that the floor? Splendid.",
    "Saw a duck on Tuesday.",
    "Nothing on my mind. Ask anyone.",
    "I’m thinking of getting a second hat.",
    "Toast! There’s an invention.",
    "Cricket, eh? Well, well. Cricket.",
    "My aunt has a shed, you know.",
    "Tum-ti-tum. Ti-tum.",
  ],
  [
    "Barometer’s holding steady.",
    "Nothing to report. Carry on.",
    "Fine drains, this house.",
    "Had a horse called Gerald once.",
    "Merely inspecting the troops. Er, walls.",
    "You can’t beat a boiled egg.",
    "Bad year for marrows.",
    "Harrumph. That is all.",
    "The 4:15 was two minutes late.",
    "Always fold a map twice, I say.",
    "Dry socks. That’s the secret.",
    "Wind’s in the east. Or the west.",
  ],
  [
    "Darling, what divine skirting boards!",
    "I adore an early night.",
    "Me? Just practicing my posture.",
    "Do tell me more about gravel.",
    "I’m simply mad about tap water.",
    "I once played a nun, you know.",
    "Isn’t it all too, too adequate?",
    "I may take up embroidery.",
    "Rhubarb, rhubarb, rhubarb.",
    "I never read my reviews. Twice.",
    "What a thrilling sort of lamp!",
    "This is my natural expression.",
  ],
  [
    "Lichen is widely misunderstood.",
    "As I was saying, the semicolon…",
    "Technically, it’s a drizzle.",
    "I have been counting the corners.",
    "The Romans had a word for shelves.",
    "Seven is an underrated number.",
    "My next book is mostly footnotes.",
    "Snails sleep more than you’d think.",
    "I find the humidity quite average.",
    "Strictly, the banana is a berry.",
    "But I digress. Back to sediment.",
    "I am thinking about long division.",
  ],
  [
    "Good visibility tonight.",
    "Belgium looks flat from above, too.",
    "Just waiting for a tailwind.",
    "I do enjoy a well-oiled hinge.",
    "Clouds are damper than they look.",
    "Smooth landing, that pudding.",
    "I was overtaken by a goose once.",
    "Holding my position, thank you.",
    "One can’t have too many spanners.",
    "Nice to be at sea level.",
    "That lawn would make a fine runway.",
    "All my instruments read normal.",
  ],
]

const replies: List<List<Text>> = [
  ["Quite.", "So I have always maintained.", "How very proper.", "Indeed one does."],
  ["Oh, rather!", "Golly. Is that so?", "Couldn’t agree more, old bean.", "Well, I never!"],
  ["Hear, hear.", "Capital. Capital.", "Sound thinking.", "Said so myself in ’04."],
  ["No! How riveting!", "Darling, do go on.", "I may faint with interest.", "Too true, darling."],
  ["A defensible position.", "I shall make a note.", "Scholars are divided.", "Fascinating."],
  ["Roger that.", "Can’t argue there.", "Steady as she goes.", "Loud and clear."],
]

pub fn is_small_talk(guest: Guest, words: Str) -> Bool {
  remarks[Int(guest)].has(words) or replies[Int(guest)].has(words)
}

pub fn remark(guest: Guest, cue: Size) -> Text { pick(remarks[Int(guest)], cue) }

pub fn reply(guest: Guest, cue: Size) -> Text { pick(replies[Int(guest)], cue) }

fn pick(lines: [Text], cue: Size) -> Text { lines[cue % lines.size] }

test "nobody repeats a remark in twelve turns" (guest: Guest) {
  expect Set.of(List.filled_by(12, cue => remark(guest, cue))).size == 12
}
