import ./art/rooms { Backdrop }
import ./rules/house { Room }

view Page() {
  <main class="light">
    <h1>"Wherever You Aren’t Looking"</h1>
    <div class="comic-page">
      for room in Room.all {
        <svg class="ink" viewBox="0 0 400 300" role="img" aria-label={room.title}>
          <Backdrop room={room}/>
        </svg>
      }
    </div>
  </main>
}
