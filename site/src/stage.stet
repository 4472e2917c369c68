// The picture of the game.
import ./game
import ./gantry { Gantry }
import ./harbors { Coast, Quay }
import ./layout { quay_y, rail_y, width_of }
import ./loading_scene { FeeTags, LoadingCrane }
import ./ship { Ship }
import ./weather { Haze, Rain, Sky, Waves }

live columns = game.charter.columns
live tiers = game.charter.tiers
live middle = width_of(@columns) / 2.0

// This much is always in view. The scenery runs on past it, to fill a window of any shape.
fn view_box() -> Text {
  top = rail_y(@tiers) - 48.0
  "-76 {top} {width_of(@columns) + 152.0} {72.0 - top}"
}

pub view Stage() {
  <svg
    class="stage sky-{game.charter.sky.name}"
    viewBox={view_box()}
    role="img"
    aria-label="The ship"
    on.pointerdown={if event.button == 0 { game.drop() }}
  >
    <Sky distance={0.0}/>
    <g transform="translate({@middle} {quay_y})">
      <Coast port={none} margin={@middle + 240.0}/><Quay/>
    </g>
    <Haze/>
    <Gantry columns={@columns} tiers={@tiers}/>
    <Waves row={0} y={-6.0} distance={0.0}/>
    <Ship columns={@columns} tiers={@tiers} stowed={game.loading.hold.stowed}/>
    for row in 1..=3 {
      <Waves row={row} y={F64(row) * 24.0 + 2.0} distance={0.0}/>
    }
    <FeeTags/>
    <LoadingCrane/>
    if game.charter.sky == :gale { <Rain/> }
  </svg>
}
