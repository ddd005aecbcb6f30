import ./views/stage { Stage }

view Page() {
  <main class="light">
    <header><h1>"Wherever You " <em>"Aren’t"</em> " Looking"</h1></header>
    <Stage/>
  </main>
}
