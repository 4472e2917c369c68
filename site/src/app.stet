// First Port on Top: load a ship from a swaying crane, and then watch her deliver.
import ./dock { Dock }
import ./game
import ./stage { Stage }
import ./top_bar { TopBar }

view Page() {
  <main class="game dark" on.keydown.space.prevent={if not event.repeat { game.drop() }}>
    <TopBar/>
    <Stage/>
    <Dock/>
  </main>
}
