// A tab for each page of the comic, with a little map of which room was watched.
import widgets/tabs
import ../game
import ../rules/house { Room, Turn, clock_time, turn_count }

const turns: List<Turn> = List.filled_by(turn_count, turn => Turn(turn))

pub view Timeline() {
  <tabs.Tabs
    id="pages"
    class="timeline"
    aria-label="Pages of the comic"
    items={turns}
    selected={game.shown_turn}
    disabled={turns.filter(turn => turn > game.turn).map(turn => Int(turn))}
    on.select={game.show_page(value)}
  >
    view label(turn) {
      <span class="map">
        for room in Room.all {
          <i class.seen={game.evening.scenes.get(turn)?.watched == room}></i>
        }
      </span>
      {clock_time(turn)}
    }
  </tabs.Tabs>
}
