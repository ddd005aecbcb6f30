// The page of the comic that's being played.
import ./panel { Frame }
import ../game
import ../rules/comic
import ../rules/house { Room, clock_time }
import ../script/narration

pub view Stage() {
  <section class="stage" aria-label="The house" tabindex="-1">
    <div class="comic-page live" class.watching={game.phase != :choosing}>
      for room in Room.all { <LivePanel room={room}/> }
    </div>
    <Narrator/>
  </section>
}

view LivePanel(room: Room) {
  live shown = comic.as_seen(game.evening, game.turn, room)

  <Frame panel={@shown}>
    if @shown.light == :open {
      <button class="plain watch" aria-label="Watch the {room.title}" on.click={game.watch(room)}>
        <span>"Watch this room"</span>
      </button>
    }
  </Frame>
}

view Narrator() {
  <div class="narrator">
    <strong class="time">{clock_time(game.turn)}</strong>
    <p role="status">
      if game.evening.scenes.get(game.turn) is some(scene) {
        {narration.report(comic.as_seen(game.evening, game.turn, scene.watched))}
      } else {
        {narration.prompt(game.evening.party, game.turn)}
      }
    </p>
    if game.phase == :watching {
      <button class="primary" autofocus on.click={game.turn_page()}>"Turn the page"</button>
    }
  </div>
}
