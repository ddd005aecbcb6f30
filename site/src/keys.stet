// The keyboard's shortcuts.
import widgets/shortcuts { Command }
import ./game
import ./rules/house { Room }

pub type Move = watch(Room) | turn_page

pub live commands: List<Command<Move>> =
  Room.all.map(watch_command) + [Command { id: Move.turn_page, label: "Turn the page", keys: "n" }]

fn watch_command(room: Room) -> Command<Move> {
  Command { id: :watch(room), label: "Watch the {room.title}", keys: "{Int(room) + 1}" }
}

// A key only does what a button on the screen would, so none of them skips the guesses at midnight.
pub fn press(event: KeyEvent) {
  if game.is_looking_back or game.evening.is_over() { return }

  // A `shortcuts.Listener` would ignore every key while a suspicion's menu still had the focus.
  pressed = shortcuts.keys_of(event) else return
  command = @commands.first_where(it => it.keys == pressed) else return
  event.prevent_default()
  match command.id {
    :watch(room) => game.watch(room)
    :turn_page => game.turn_page()
  }
}
