// The picture of the game.
import ./game
import ./gantry { Gantry }
import ./layout { rail_y, width_of }
import ./loading_scene { LoadingCrane }
import ./ship { Ship }

live columns = game.charter.columns
live tiers = game.charter.tiers

// This much is always in view. The scenery runs on past it, to fill a window of any shape.
fn view_box() -> Text {
  top = rail_y(@tiers) - 48.0
  "-76 {top} {width_of(@columns) + 152.0} {72.0 - top}"
}

pub view Stage() {
  <svg
    class="stage sky-{game.charter.sky.name}"
    viewBox={view_box()}
    role="img"
    aria-label="The ship"
    on.pointerdown={if event.button == 0 { game.drop() }}
  >
    <Gantry columns={@columns} tiers={@tiers}/>
    <Ship columns={@columns} tiers={@tiers} stowed={game.loading.hold.stowed}/>
    <LoadingCrane/>
  </svg>
}
