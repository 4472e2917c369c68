// The path of a port's crane through one transfer. `share` is how much of it is done, from 0 to 1.
import ./layout { Spot, eased, mix }
import ./script { Transfer }

const picked_up = 0.35
const set_down = 0.88

// The clamp starts at `start`, high over the ship, and ends at that height again. It goes across to
// the container, down, up, across, down and up.
pub fn clamp_spot(transfer: Transfer, start: Spot, share: F64) -> Spot {
  (over_from, over_to) = (eased(share, 0.0, 0.22), eased(share, 0.51, 0.74))
  fetching = eased(share, 0.16, picked_up) - eased(share, picked_up, 0.53)
  risen = eased(share, set_down, 1.0)
  placing = eased(share, 0.72, set_down) - risen
  held_scale = mix(mix(1.0, transfer.from.scale, over_from), transfer.to.scale, over_to)
  Spot {
    x: mix(mix(start.x, transfer.from.x, over_from), transfer.to.x, over_to),
    y: start.y + (transfer.from.y - start.y) * fetching + (transfer.to.y - start.y) * placing,
    scale: mix(held_scale, 1.0, risen),
  }
}

pub fn container_spot(transfer: Transfer, start: Spot, share: F64) -> Spot {
  if share < picked_up { return transfer.from }
  if share < set_down { clamp_spot(transfer, start, share) } else { transfer.to }
}
