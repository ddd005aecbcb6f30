// The page of the comic that's being played.
import widgets/tabs
import ./lineup { Lineup }
import ./marks { LeftHere }
import ./narrator { Narrator }
import ./panel { Frame }
import ./timeline { Timeline }
import ./word { Reply }
import ../game
import ../rules/comic { Light }
import ../rules/house { Room }
import ../script/replies
import ../scrolling { Landmark }

pub view Stage() {
  <section class="stage" aria-label="The house" tabindex="-1">
    <Timeline/>
    <tabs.Panel id="pages" class="sheet">
      <div
        class="comic-page live"
        class.watching={game.shown_turn < game.evening.scenes.size}
        class.still={game.is_looking_back}
      >
        for room in Room.all { <LivePanel room={room}/> }
      </div>
      if game.evening.exchange_on(game.shown_turn) is some(exchange) {
        <Reply id={Landmark.reply.name} tabindex="-1" exchange={exchange}>
          {replies.summary(exchange)}
        </Reply>
      }
    </tabs.Panel>
    <Narrator/>
    <Lineup/>
  </section>
}

view LivePanel(room: Room) {
  live shown = comic.as_seen(game.evening, game.shown_turn, room)
  live is_marked = game.mark?.room == room
  live can_watch = @shown.light == :open and game.evening.can_watch(room)
  live is_only_choice = @can_watch and game.evening.owed_apology() is not none
  live landmark = landmark_of(@shown.light, @is_marked, @is_only_choice)

  <Frame panel={@shown} class.marked={@is_marked} id={@landmark?.name}>
    if @is_marked and game.mark is some(mark) { <LeftHere trace_number={mark.trace_number}/> }
    if @can_watch {
      <button
        class="plain watch"
        class.only={@is_only_choice}
        aria-label="Watch the {room.title}"
        on.click={game.watch(room)}
      >
        <span>"Watch this room"</span>
      </button>
    }
  </Frame>
}

table landmark_of(light: Light, is_marked: Bool, is_only_choice: Bool) -> Landmark? {
  :watched | _    | _    => :watched
  _        | true | _    => :marked
  _        | _    | true => :apology
  _        | _    | _    => none
}
