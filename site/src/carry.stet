// The path of a port's crane through one move. `share` is how much of the move is done, from 0
// to 1.
import ./layout { Spot, eased, mix }
import ./script { Move }

const picked_up = 0.35
const set_down = 0.88

// The clamp starts at `start`, high over the ship, and ends at that height again. It goes across to
// the container, down, up, across, down and up.
pub fn clamp_spot(move: Move, start: Spot, share: F64) -> Spot {
  (over_from, over_to) = (eased(share, 0.0, 0.22), eased(share, 0.51, 0.74))
  fetching = eased(share, 0.16, picked_up) - eased(share, picked_up, 0.53)
  risen = eased(share, set_down, 1.0)
  placing = eased(share, 0.72, set_down) - risen
  Spot {
    x: mix(mix(start.x, move.from.x, over_from), move.to.x, over_to),
    y: start.y + (move.from.y - start.y) * fetching + (move.to.y - start.y) * placing,
    scale: mix(mix(mix(1.0, move.from.scale, over_from), move.to.scale, over_to), 1.0, risen),
  }
}

pub fn container_spot(move: Move, start: Spot, share: F64) -> Spot {
  if share < picked_up { return move.from }
  if share < set_down { clamp_spot(move, start, share) } else { move.to }
}
