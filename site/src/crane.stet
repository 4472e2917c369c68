// How the crane moves, and where a container that it lets go of comes down.
import math { tau }
import ./cargo { Length }
import ./hold { Column, Columns }

// Distances are whole thousandths of a cell, so that the choice of a column is exact.
pub const cell = 1000

// A container flies for this long before the hold's guides catch it and take it straight down.
pub const flight_ms = 300

// The trolley's speed is in cells a second, the swing's reach in cells, and its period in seconds.
pub data Motion { speed: F64, reach: F64, period: F64 }

const max_distance = 100 * cell
pub type Distance = Int where -max_distance <= it <= max_distance

// The crane at one instant. `trolley` is measured from the hold's left wall, and `swing` from the
// trolley to the container's middle. `velocity` is how far the two would carry it in a second.
pub data Pose { trolley: Distance, swing: Distance, velocity: Distance }

pub fn Motion.pose_at(self, seconds: F64, columns: Columns) -> Pose {
  instant = 0.001
  moved = @hook_at(seconds + instant, columns) - @hook_at(seconds - instant, columns)
  Pose {
    trolley: distance(@trolley_at(seconds, columns)),
    swing: distance(@swing_at(seconds)),
    velocity: distance(moved / (2.0 * instant)),
  }
}

fn distance(cells: F64) -> Distance {
  (cells * F64(cell)).round().to_int_clamped(-max_distance, max_distance)
}

fn Motion.hook_at(self, seconds: F64, columns: Columns) -> F64 {
  @trolley_at(seconds, columns) + @swing_at(seconds)
}

// The trolley runs between the middles of the two end columns, starting from the middle of the
// hold. Its path is a triangle wave with rounded tips, so it's steady except where it turns.
fn Motion.trolley_at(self, seconds: F64, columns: Columns) -> F64 {
  sharpness = 0.98
  run = F64(columns - 1)
  phase = tau * seconds * @speed / (2.0 * run)
  F64(columns) / 2.0 + run / 2.0 * (sharpness * phase.sin()).asin() / sharpness.asin()
}

fn Motion.swing_at(self, seconds: F64) -> F64 { @reach * (tau * seconds / @period).sin() }

// Where the container's middle is when its flight ends, if it's let go now.
pub fn Pose.aim(self) -> Int {
  // It's the trolley, plus the swing, plus 0.3 seconds of their speed, to a thousandth of a cell.
  claim (10 * (result - @trolley - @swing) - 3 * @velocity).abs() < 10

  @trolley + @swing + @velocity * flight_ms / 1000
}

// Where the middle of a container is, if its left end is at this column.
pub fn middle_of(column: Int, length: Length) -> Int {
  claim result - column * cell == (column + length) * cell - result

  column * cell + length * cell / 2
}

// The column that a container's left end settles into.
pub fn Pose.landing_column(self, length: Length, columns: Columns) -> Column {
  claim result + length <= columns
  claim every other in 0..=columns - length {
    (middle_of(result, length) - @aim()).abs() <= (middle_of(other, length) - @aim()).abs()
  }

  left_end = @aim() - length * cell / 2
  (left_end + cell / 2).floor_div(cell).clamp(0, columns - length)
}

// More to the right, by the trolley, the swing or their speed, never lands more to the left.
pub proof fn landing_follows_the_crane(a: Pose, b: Pose, length: Length, columns: Columns) {
  require a.trolley <= b.trolley and a.swing <= b.swing and a.velocity <= b.velocity
  claim a.landing_column(length, columns) <= b.landing_column(length, columns)
}

// Neither the swing nor the speed can be ignored. Away from the walls, each cell of position, of
// swing or of flight moves the landing by one column.
pub proof fn each_cell_is_a_column(a: Pose, b: Pose, cells: Int, length: Length, columns: Columns) {
  require a.velocity % 10 == 0 and b.velocity % 10 == 0
  require 10 * (b.trolley - a.trolley + b.swing - a.swing) + 3 * (b.velocity - a.velocity)
    == 10 * cells * cell

  spec from = a.landing_column(length, columns)
  claim if 0 < from < columns - length {
    b.landing_column(length, columns) == max(0, min(from + cells, columns - length))
  }
}

// A container that hangs still over a place lands in it.
pub proof fn still_drop_goes_straight_down(column: Column, length: Length, columns: Columns) {
  require column + length <= columns
  claim Pose { trolley: middle_of(column, length), swing: 0, velocity: 0 }.landing_column(
    length, columns,
  ) == column
}
