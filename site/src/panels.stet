// Which dialog is open. The game's clock stops while one is.
import browser
import icons { Icon }
import widgets/dialog
import ./charters { Charter }

pub type Panel = bill | voyages | help | give_up(next: Charter)

pub const double_click_time = 500ms

pub var current: Panel? = none

// After a dialog closes or a toast is dismissed, this is true for as long as a double click may
// take.
pub var has_just_closed = false

pub fn open(take panel: Panel) { @current = panel }

pub fn close() {
  if @current is none { return }
  @current = none
  note_closing()
}

action note_closing() {
  restart if running

  @has_just_closed = true
  await sleep(double_click_time)
  @has_just_closed = false
}

// A toast is dismissed by its ×, or by Escape while that has the focus. Its list doesn't tell of
// that, and no handler round it hears the press, so these listen ahead of it.
task hear_dismissals {
  window.on_click(event => note_if_dismissing(event), capture: true)
  window.on_keydown(event => {
    if event.key == "Escape" { note_if_dismissing(event) }
  }, capture: true)
}

fn note_if_dismissing(press: Event) {
  if press.target?.as<Element>()?.closest(".toast-dismiss") is not none { note_closing() }
}

// Space may still be down from before this opened, and its repeats would press the focused button.
pub view PanelDialog(children: view(), on.close, ...dialog) {
  <dialog.Dialog
    on.close={
      close()
      on.close()
    }
    on.keydown={if event.repeat and event.key == " " { event.prevent_default() }}
    ...
  >
    children()
  </dialog.Dialog>
}

pub view PanelTitle(children: view()) {
  <header>
    <h2>children()</h2>
    <button class="ghost icon" aria-label="Close" on.click={close()}><Icon name={icons.x}/></button>
  </header>
}
