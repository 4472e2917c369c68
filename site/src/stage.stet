// The picture of the game, from the back to the front. The ship stays put, and the world slides by.
import ./advice { BosunsMark }
import ./cargo { Port }
import ./double_clicks
import ./game
import ./gantry { Gantry }
import ./harbors { Coast, Quay }
import ./layout { mix, quay_y, rail_y, width_of }
import ./loading_scene { FeeTags, LoadingCrane }
import ./playback
import ./ship { Ship }
import ./voyage_scene { IdleCrane, Rack, WorkingCrane, Yard }
import ./weather { Rain, Sky, Waves }

const port_spacing = 3400.0

live columns = game.charter.columns
live tiers = game.charter.tiers
live middle = width_of(@columns) / 2.0
live distance = playback.position * port_spacing
live aboard = playback.beat?.aboard else game.loading.hold.stowed

// The berths on each side of the ship, which are the same one unless she's at sea. Home is 0.
live astern = playback.position.floor().to_int_clamped()
live ahead = playback.position.ceil().to_int_clamped()

fn port_at(berth: Int) -> Port? { Port.all.get(berth - 1) }

fn slide(berth: Int) -> Text {
  "translate({(F64(berth) * port_spacing - @distance).round_to(1)} 0)"
}

// This much is always in view. The scenery runs on past it, to fill a window of any shape. The view
// widens on the way to the first port, to take in the yard.
fn view_box() -> Text {
  widening = min(playback.position, 1.0)
  top = rail_y(@tiers) - mix(48.0, 74.0, widening)
  (left, right) = (mix(76.0, 140.0, widening), mix(76.0, 385.0, widening))
  "{-left} {top} {left + width_of(@columns) + right} {72.0 - top}"
}

pub view Stage() {
  <svg
    class="stage sky-{game.charter.sky.name}"
    viewBox={view_box()}
    role="img"
    aria-label="The ship"
    on.pointerdown={double_clicks.drop_by_pointer(event)}
  >
    <Sky distance={@distance}/>
    <Shore/>
    <Waves row={0} y={-6.0} distance={@distance}/>
    <Ship columns={@columns} tiers={@tiers} stowed={@aboard}/>
    for row in 1..=3 {
      <Waves row={row} y={F64(row) * 24.0 + 2.0} distance={@distance}/>
    }
    <Cranes/>
    if game.charter.sky == :gale { <Rain/> }
  </svg>
}

view Shore() {
  for berth in @astern..=@ahead {
    <g transform={slide(berth)}>
      <g transform="translate({@middle} {quay_y})">
        <Coast port={port_at(berth)} margin={@middle + 260.0}/>
        <Quay/>
      </g>
      <Gantry columns={@columns} tiers={@tiers} port={port_at(berth)}/>
      if berth > 0 { <Rack/> }
    </g>
  }
  if playback.beat is some(beat) { <Yard beat={beat}/> }
}

view Cranes() {
  match playback.beat?.act {
    none => {
      if game.advice is some(advice) { <BosunsMark place={advice.place}/> }
      <FeeTags/>
      <LoadingCrane/>
    }
    some(:transfer(transfer)) => <WorkingCrane berth={@astern} transfer={transfer}/>
    else => for berth in @astern..=@ahead {
      <g transform={slide(berth)}><IdleCrane berth={berth}/></g>
    }
  }
}
