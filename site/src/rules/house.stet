// The house and its clock.
import json { Json }

// The rooms are in reading order. Each has one treasure, and a decoy that it can be swapped for.
pub table Room | title: Str     | place: Str            | treasure: Str         | decoy: Str {
  library      | "Library"      | "in the library"      | "the antique globe"   | "a cabbage"
  drawing_room | "Drawing Room" | "in the drawing room" | "the gold clock"      | "a wedge of cheese"
  music_room   | "Music Room"   | "in the music room"   | "the old violin"      | "a ham"
  conservatory | "Conservatory" | "in the conservatory" | "the prize orchid"    | "a leek"
  gallery      | "Gallery"      | "in the gallery"      | "the Ming vase"       | "a rubber boot"
  terrace      | "Terrace"      | "on the terrace"      | "the brass telescope" | "a baguette"
}

pub Room is Json

pub const turn_count = 12

// Turns count from 0, and `turn_count` stands for midnight, when the party is over.
pub type Turn = Int where 0 <= it <= turn_count

// The party begins at eight, and a turn lasts twenty minutes.
pub fn clock_time(turn: Turn) -> Text { "{8 + turn / 3}:{(turn % 3 * 20).zero_pad(2)}" }

expect clock_time(0) == "8:00"
expect clock_time(5) == "9:40"
expect clock_time(turn_count) == "12:00"
