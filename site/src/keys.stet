// The keyboard's shortcuts.
import widgets/shortcuts { Command }
import ./game
import ./rules/house { Room }

pub type Move = watch(Room) | turn_page

pub live commands: List<Command<Move>> =
  Room.all.map(watch_command) + [Command { id: Move.turn_page, label: "Turn the page", keys: "n" }]

fn watch_command(room: Room) -> Command<Move> {
  Command { id: :watch(room), label: "Watch the {room.title}", keys: "{Int(room) + 1}" }
}

// A menu takes letters as one word until there's a pause this long.
const word_pause_ms = 1000.0

var word_ends_at = 0.0

// A key only does what a button on the screen would, so none of them skips the guesses at midnight.
pub fn press(event: KeyEvent) {
  if game.is_looking_back or game.evening.is_over() or game.draft is not none { return }

  // A `shortcuts.Listener` would ignore every key while a suspicion's menu still had the focus.
  pressed = shortcuts.keys_of(event) else return
  found = @commands.first_where(it => it.keys == pressed)

  // The n of "snoop" belongs to the menu.
  is_letter_in_menu = event.in_text_field and event.key.size == 1 and not event.key[0].is_digit()
  if is_letter_in_menu {
    if found is none { @word_ends_at = event.time_stamp + word_pause_ms }
    if event.time_stamp < @word_ends_at { return }
  }

  command = found else return
  event.prevent_default()
  match command.id {
    :watch(room) => game.watch(room)
    :turn_page => game.turn_page()
  }
}
