// The picture of the game.
import ./containers { Crate }
import ./game
import ./gantry { Gantry, Hoist }
import ./layout { crane_x, hanging_spot, rail_y, width_of }
import ./ship { Ship }

live columns = game.charter.columns
live tiers = game.charter.tiers

// This much is always in view. The scenery runs on past it, to fill a window of any shape.
fn view_box() -> Text {
  top = rail_y(@tiers) - 48.0
  "-76 {top} {width_of(@columns) + 152.0} {72.0 - top}"
}

pub view Stage() {
  <svg
    class="stage sky-{game.charter.sky.name}"
    viewBox={view_box()}
    role="img"
    aria-label="The ship"
  >
    <Gantry columns={@columns} tiers={@tiers}/>
    <Ship columns={@columns} tiers={@tiers} stowed={game.loading.hold.stowed}/>
    <LoadingCrane/>
  </svg>
}

view LoadingCrane() {
  live hook = hanging_spot(game.pose, @tiers)

  if game.loading.waiting.first() is some(container) {
    <Crate class="carried" container={container} spot={@hook}/>
  }
  <Hoist x={crane_x(game.pose.trolley)} hook={@hook} tiers={@tiers}/>
}
