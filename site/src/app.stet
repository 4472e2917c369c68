// First Port on Top: load a ship from a swaying crane, and then watch her deliver.
import widgets/toasts
import ./bill_panel { BillPanel }
import ./controls
import ./dock { Dock }
import ./panels
import ./stage { Stage }
import ./top_bar { TopBar }

view Page() {
  <main class="game dark" on.keydown.space.prevent={if not event.repeat { controls.take_step() }}>
    <TopBar/>
    <Stage/>
    <Dock/>
    if panels.current == some(:bill) { <BillPanel/> }
    <toasts.ToastList/>
  </main>
}
