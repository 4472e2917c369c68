// Which dialog is open. The game's clock stops while one is.
import icons { Icon }

pub type Panel = bill | voyages | help

pub var current: Panel? = none

pub fn open(panel: Panel) { @current = panel }
pub fn close() { @current = none }

pub view PanelTitle(children: view()) {
  <header>
    <h2>children()</h2>
    <button class="ghost icon" aria-label="Close" on.click={close()}><Icon name={icons.x}/></button>
  </header>
}
