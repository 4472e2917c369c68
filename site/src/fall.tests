import ./hold { Stowed }
import ./sketches { container }

type Speed = Int where -6000 <= it <= 6000
type Swing = Int where -1100 <= it <= 1100

test "a container is in line with its column before it enters the hold" (
  swing: Swing,
  velocity: Speed,
) {
  pose = Pose { trolley: 4200, swing, velocity }
  box = Stowed { container: container(1, 2), column: pose.landing_column(2, 8), tier: 1 }
  fall = Fall { pose, landing: Landing { box, fit: :firm }, tiers: 4 }
  expect fall.spot_at(0.0) == hanging_spot(pose, 4)
  expect fall.spot_at(fall.seconds()).y.is_near(spot_of(box).y, 0.001)

  for step in 0..=100 {
    spot = fall.spot_at(F64(step) / 100.0)
    is_in_hold = spot.y + cell_height / 2.0 > floor_of(4) + 0.001
    if is_in_hold { expect spot.x.is_near(spot_of(box).x, 0.001) }
  }
}
