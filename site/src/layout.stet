// Where things are in the picture. Its origin is the hold's bottom left corner, and y runs down.
import ./crane { Pose }
import ./hold { Stowed }

pub const cell_width = 60.0
pub const cell_height = 44.0
pub const quay_y = -44.0

// The gap between a hanging container and the top of the hold.
pub const clearance = 62.0
const cable_length = 132.0

// Where a container's middle is drawn. `tilt` is in degrees, clockwise.
pub data Spot { x: F64, y: F64, tilt: F64 = 0.0, scale: F64 = 1.0 }

pub fn Spot.transform(self) -> Text {
  "translate({@x.round_to(1)} {@y.round_to(1)}) rotate({@tilt.round_to(1)}) scale({@scale.round_to(3)})"
}

pub fn Spot.toward(self, other: Spot, share: F64) -> Spot {
  Spot {
    x: mix(@x, other.x, share),
    y: mix(@y, other.y, share),
    tilt: mix(@tilt, other.tilt, share),
    scale: mix(@scale, other.scale, share),
  }
}

pub fn mix(from: F64, to: F64, share: F64) -> F64 { from + (to - from) * share }

// How far `value` has got from `start` to `end`, from 0 to 1, with a gentle start and stop.
pub fn eased(value: F64, start: F64, end: F64) -> F64 {
  share = ((value - start) / (end - start)).clamp(0.0, 1.0)
  share * share * (3.0 - 2.0 * share)
}

pub fn width_of(cells: Int) -> F64 { F64(cells) * cell_width }

// The y of the line under this tier.
pub fn floor_of(tier: Int) -> F64 { F64(-tier) * cell_height }

pub fn spot_of(box: Stowed) -> Spot {
  Spot {
    x: width_of(box.column) + width_of(box.container.length) / 2.0,
    y: floor_of(box.tier) - cell_height / 2.0,
  }
}

// Converts one of the crane's distances.
pub fn crane_x(distance: Int) -> F64 { F64(distance) * cell_width / F64(crane.cell) }

// The y of a container's middle when it hangs straight down, over a hold with this many tiers.
pub fn hanging_y(tiers: Int) -> F64 { floor_of(tiers) - clearance - cell_height / 2.0 }

pub fn rail_y(tiers: Int) -> F64 { hanging_y(tiers) - cable_length }

pub fn hanging_spot(pose: Pose, tiers: Int) -> Spot {
  angle = (crane_x(pose.swing) / cable_length).asin()
  Spot {
    x: crane_x(pose.trolley + pose.swing),
    y: rail_y(tiers) + cable_length * angle.cos(),
    tilt: -0.2 * angle.to_degrees(),
  }
}
