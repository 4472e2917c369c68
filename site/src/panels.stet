// Which dialog is open. The game's clock stops while one is.
import icons { Icon }
import widgets/dialog
import ./charters { Charter }
import ./double_clicks

pub type Panel = bill | voyages | how_to_play | give_up(next: Charter)

pub var current: Panel? = none

pub fn open(take panel: Panel) { @current = panel }

pub fn close() {
  if @current is none { return }
  @current = none
  double_clicks.note_closing()
}

// Space may still be down from before this opened, and its repeats would press the focused button.
pub view PanelDialog(children: view(), on.close, ...dialog) {
  <dialog.Dialog
    on.close={
      close()
      on.close()
    }
    on.keydown={if event.repeat and event.key == " " { event.prevent_default() }}
    ...
  >
    children()
  </dialog.Dialog>
}

pub view PanelTitle(children: view()) {
  <header>
    <h2>children()</h2>
    <button class="ghost icon" aria-label="Close" on.click={close()}><Icon name={icons.x}/></button>
  </header>
}
