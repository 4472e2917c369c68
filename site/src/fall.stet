// The path of a container from the moment that it's let go. The rules have already decided where it
// lands, and this only says how it gets there.
import ./crane { Pose, flight_ms }
import ./layout {
  Spot, cell_height, cell_width, clearance, crane_x, eased, floor_of, hanging_spot, mix, spot_of,
  width_of,
}
import ./loading { Landing }

const flight_seconds = F64(flight_ms) / 1000.0

// This brings a container to the top of the hold just as its flight ends.
const gravity = 2.0 * clearance / (flight_seconds * flight_seconds)

// How long it takes for a container that isn't firm to teeter, and then to be back on the crane.
const teeter_seconds = 0.55
pub const retrieval_seconds = 1.35

pub data Fall { pose: Pose, landing: Landing, tiers: Int }

pub fn Fall.seconds(self) -> F64 {
  (2.0 * (spot_of(@landing.box).y - hanging_spot(@pose, @tiers).y) / gravity).sqrt()
}

// The container keeps its sideways speed, and is nudged into line before it enters the hold.
pub fn Fall.spot_at(self, seconds: F64) -> Spot {
  (start, end) = (hanging_spot(@pose, @tiers), spot_of(@landing.box))
  share = min(seconds / flight_seconds, 1.0)
  aim = crane_x(@pose.aim())
  Spot {
    x: mix(start.x, aim, share) + (end.x - aim) * share * share,
    y: min(start.y + gravity * seconds * seconds / 2.0, end.y),
    tilt: start.tilt * (1.0 - share),
  }
}

// A bad drop leans by up to `lean` degrees, comes straight out of the hold, and goes back to the
// clamp at `hook`. `seconds` counts from when it landed.
pub fn Fall.retrieved_spot_at(self, seconds: F64, lean: F64, hook: Spot) -> Spot {
  landed = spot_of(@landing.box)
  clear = Spot { ..landed, y: min(landed.y, floor_of(@tiers) - cell_height) }
  tilt = lean * eased(seconds, 0.0, 0.25)

  // It pivots a cell in from its loose end, so that it doesn't sink into what's under it.
  arm = max(width_of(@landing.box.container.length) / 2.0 - cell_width, 0.0)
  leaning = Spot { ..landed, y: landed.y - arm * tilt.abs().to_radians().sin(), tilt }
  halfway = mix(teeter_seconds, retrieval_seconds, 0.5)
  leaning
    .toward(clear, eased(seconds, teeter_seconds, halfway))
    .toward(hook, eased(seconds, halfway, retrieval_seconds))
}
