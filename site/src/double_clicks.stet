// Keeps the second half of a double click from pressing what the first half has uncovered. Keys
// don't come through here, so they always act at once.
import browser
import ./controls
import ./game

const double_click_time = 500ms

// After a dialog closes or a toast is dismissed, this is true for as long as a double click may
// take.
var has_just_closed = false

pub action note_closing() {
  restart if running

  @has_just_closed = true
  await sleep(double_click_time)
  @has_just_closed = false
}

// A toast is dismissed by its ×, or by Escape while that has the focus. Its list doesn't tell of
// that, and no handler round it hears the press, so these listen ahead of it.
task hear_dismissals {
  window.on_click(event => note_if_dismissing(event), capture: true)
  window.on_keydown(event => {
    if event.key == "Escape" { note_if_dismissing(event) }
  }, capture: true)
}

fn note_if_dismissing(press: Event) {
  if press.target?.as<Element>()?.closest(".toast-dismiss") is not none { note_closing() }
}

// A click comes too late for a game of timing, so a pointer drops as it goes down. The second half
// of a double click on a dialog or a toast falls on what was behind it, and isn't meant as a drop.
pub fn drop_by_pointer(press: PointerEvent) {
  if press.button == 0 and not @has_just_closed { game.drop() }
}

// Set sail turns into Pause, which the second half of a double click isn't meant to press.
pub action take_step_by_click() {
  skip if running

  is_setting_sail = controls.next_step == :set_sail
  controls.take_step()
  if is_setting_sail { await sleep(double_click_time) }
}
