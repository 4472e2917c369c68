// First Port on Top: load a ship from a swaying crane, and then watch her deliver.
import widgets/toasts
import ./bill_panel { BillPanel }
import ./controls
import ./dock { Dock }
import ./panels
import ./stage { Stage }
import ./top_bar { TopBar }
import ./voyages_panel { VoyagesPanel }

view Page() {
  <main class="game dark" on.keydown.space.prevent={if not event.repeat { controls.take_step() }}>
    <TopBar/>
    <Stage/>
    <Dock/>
    match panels.current {
      some(:bill) => <BillPanel/>
      some(:voyages) => <VoyagesPanel/>
      none => {}
    }
    <toasts.ToastList/>
  </main>
}
