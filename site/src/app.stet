// First Port on Top: load a ship from a swaying crane, and then watch her deliver.
import ./game
import ./stage { Stage }

view Page() {
  <main class="game dark" on.keydown.space.prevent={if not event.repeat { game.drop() }}>
    <header><h1>"First Port on Top"</h1></header>
    <Stage/>
  </main>
}
