// The bar under the picture, with the cargo that's still to come and the main button.
import icons { Icon }
import ./cargo { Container }
import ./game

pub view Dock() {
  <footer>
    <div class="news">
      <p role="status">{game.remark}</p>
      <Queue/>
    </div>
    if game.loading.is_finished() {
      <button class="primary main" on.click={game.set_sail()}>"Set sail"</button>
    } else {
      <DropButton/>
    }
  </footer>
}

view Queue() {
  live to_come = if game.loading.is_finished() { [] } else { game.loading.waiting[1..] }

  <div class="queue">
    <span id="queue-title">
      if @to_come.is_empty() { "The quay is clear" } else { "Next" }
    </span>
    <ol aria-labelledby="queue-title">
      for container in @to_come key container.id { <Waiting container={container}/> }
    </ol>
  </div>
}

view Waiting(container: Container) {
  <li
    class="port-{container.port.name} length-{container.length}"
    aria-label="{container.length.with_noun("cell")} for port {container.port.number()}"
  >
    "{container.port.number()}"
  </li>
}

// A pointer acts as it goes down, since a click comes too late for a game of timing. That leaves
// clicks that are made without one, as by Enter or a screen reader.
view DropButton() {
  <button
    id="main-button"
    class="primary main"
    on.pointerdown={if event.button == 0 { game.drop() }}
    on.click={if event.click_count == 0 { game.drop() }}
  >
    <Icon name={icons.arrow_down_to_line}/>"Drop"<kbd aria-hidden="true">"Space"</kbd>
  </button>
}
