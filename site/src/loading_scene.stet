// What's drawn over the ship while she's being loaded.
import ./bill { dollars, lift_fee }
import ./containers { Crate }
import ./game
import ./gantry { Hoist }
import ./hold { Stowed, has_footing }
import ./layout { Spot, crane_x, floor_of, hanging_spot, width_of }
import ./marker { Marker }
import ./voyage { lifts_of }

live clamp = hanging_spot(game.pose, game.charter.tiers)

// A tag on each container that will have to be lifted aside, with what that will cost. It fits
// between that container's number and the number of one on top.
pub view FeeTags() {
  for box in game.loading.hold.stowed key box.container.id {
    lifts = lifts_of(box.container.id, game.calls)
    if lifts > 0 {
      <g
        class="tag"
        transform="translate({width_of(box.last_column() + 1)} {floor_of(box.tier + 1)})"
      >
        <rect x="-41" y="-6.5" width="42" height="13" rx="5"/>
        <text x="-20" y="4.3">{dollars(lifts * lift_fee)}</text>
      </g>
    }
  }
}

pub view LoadingCrane() {
  if game.preview is some(landing) { <Marker landing={landing}/> }
  if game.loading.waiting.first() is some(container) {
    <Crate class="carried" key={container.id} container={container} spot={carried_spot()}/>
  }
  <Hoist x={crane_x(game.pose.trolley)} hook={@clamp} tiers={game.charter.tiers}/>
}

fn carried_spot() -> Spot {
  match game.hook {
    :holding => @clamp
    :dropping(fall, since) => fall.spot_at(game.seconds - since)
    :retrieving(fall, since) =>
      fall.retrieved_spot_at(game.seconds - since, lean_of(fall.landing.box), @clamp)
  }
}

// A container leans toward an end that has nothing under it.
fn lean_of(box: Stowed) -> F64 {
  stowed = game.loading.hold.stowed
  if not has_footing(stowed, box.last_column(), box.tier) { return 8.0 }
  if has_footing(stowed, box.column, box.tier) { 0.0 } else { -8.0 }
}
