// What's drawn over the ship while she's being loaded.
import ./containers { Crate }
import ./game
import ./gantry { Hoist }
import ./hold { Stowed, has_footing }
import ./layout { Spot, crane_x, hanging_spot }
import ./marker { Marker }

live clamp = hanging_spot(game.pose, game.charter.tiers)

pub view LoadingCrane() {
  if game.preview is some(landing) { <Marker landing={landing}/> }
  if game.loading.waiting.first() is some(container) {
    <Crate class="carried" key={container.id} container={container} spot={carried_spot()}/>
  }
  <Hoist x={crane_x(game.pose.trolley)} hook={@clamp} tiers={game.charter.tiers}/>
}

fn carried_spot() -> Spot {
  match game.hook {
    :holding => @clamp
    :dropping(fall, since) => fall.spot_at(game.seconds - since)
    :retrieving(fall, since) =>
      fall.retrieved_spot_at(game.seconds - since, lean_of(fall.landing.box), @clamp)
  }
}

// A container leans toward an end that has nothing under it.
fn lean_of(box: Stowed) -> F64 {
  stowed = game.loading.hold.stowed
  if not has_footing(stowed, box.last_column(), box.tier) { return 8.0 }
  if has_footing(stowed, box.column, box.tier) { 0.0 } else { -8.0 }
}
