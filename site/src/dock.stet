// The bar under the picture, with the cargo that's still to come and the buttons that play the
// game.
import icons { Icon }
import ./bill { dollars }
import ./cargo { Container }
import ./controls
import ./double_clicks
import ./game
import ./helps { HelpButtons }
import ./playback
import ./remarks

pub view Dock() {
  <footer class="dock">
    <div id="news" class="news">
      <p role="status">{news()}</p>
      if playback.has_sailed {
        <PlaybackButtons/>
      } else {
        <Queue/>
        <Ashore/>
      }
    </div>
    <div class="buttons">
      if not playback.has_sailed and not game.is_bosuns { <HelpButtons/> }
      if controls.next_step == :drop {
        <DropButton/>
      } else {
        <MainButton on.click={double_clicks.take_step_by_click()}/>
      }
    </div>
  </footer>
}

fn news() -> Text {
  beat = playback.beat else return game.remark
  if playback.is_over {
    return "The hold is empty, and the bill is {dollars(game.bill.total())}."
  }

  if beat.act == :sail { return "Sailing for {beat.port.title}…" }
  remarks.on_call(game.calls[Int(beat.port)])
}

view PlaybackButtons() {
  <div class="playback" on.mousedown.prevent={}>
    if not playback.is_over {
      <button class="small" aria-pressed={playback.is_fast} on.click={playback.toggle_speed()}>
        <Icon name={icons.fast_forward}/>"Faster"
      </button>
      <button class="small" on.click={playback.skip_to_end()}>
        <Icon name={icons.skip_forward}/>"Skip to the bill"
      </button>
    }
  </div>
}

view Queue() {
  live to_come = if game.loading.is_finished() { [] } else { game.loading.waiting[1..] }

  task show_the_front {
    restart on game.starts, @to_come

    Window.scroll("news", 0, 0)
    Window.scroll("queue", 0, 0)
  }

  <div class="queue">
    <span id="queue-title">
      if not @to_come.is_empty() {
        "Next " <small>"{@to_come.size} in the queue"</small>
      } else if game.loading.left_ashore.is_empty() {
        "The quay is clear"
      } else {
        "No more to come"
      }
    </span>
    <ol id="queue" aria-labelledby="queue-title">
      for container in @to_come key container.id { <OnQuay container={container}/> }
    </ol>
  </div>
}

view Ashore() {
  if game.loading.left_ashore.is_empty() { return }
  <div class="ashore">
    <span id="ashore-title">"Left ashore"</span>
    <ol aria-labelledby="ashore-title">
      for container in game.loading.left_ashore key container.id { <OnQuay container={container}/> }
    </ol>
  </div>
}

view OnQuay(container: Container) {
  <li
    class="port-{container.port.name} length-{container.length}"
    aria-label="{container.length.with_noun("cell")} for port {container.port.number()}"
  >
    "{container.port.number()}"
  </li>
}

// A pointer drops as it goes down, which leaves the clicks made without one, as by a screen reader.
view DropButton() {
  <MainButton
    on.pointerdown={double_clicks.drop_by_pointer(event)}
    on.click={if event.click_count == 0 { game.drop() }}
  />
}

// A key acts once, as it goes down, so one that's held can't run on into the next step.
view MainButton(...button) {
  <button
    id="main-button"
    class="primary main"
    autofocus
    on.keydown={
      if event.key != " " and event.key != "Enter" { return }
      event.prevent_default()
      event.stop_propagation()
      if not event.repeat { controls.take_step() }
    }
    ...
  >
    {controls.next_step.label}<kbd aria-hidden="true">"Space"</kbd>
  </button>
}
