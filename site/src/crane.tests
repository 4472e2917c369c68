fn landing(trolley: Distance, swing: Distance, velocity: Distance, length: Length) -> Int {
  Pose { trolley, swing, velocity }.landing_column(length, 8)
}

// A container of one cell changes column where its middle crosses a line between cells.
expect landing(2999, 0, 0, 1) == 2
expect landing(3000, 0, 0, 1) == 3

// One of two cells changes half a cell later.
expect landing(3499, 0, 0, 2) == 2
expect landing(3500, 0, 0, 2) == 3

// The swing counts, and so does 0.3 seconds of its speed.
expect landing(3500, -800, 0, 1) == 2
expect landing(3500, 0, 2000, 1) == 4
expect landing(3500, 800, -2000, 1) == 3

// The guides catch a container that's thrown past either wall.
expect landing(500, -900, -3000, 3) == 0
expect landing(7500, 900, 3000, 3) == 5

test "the trolley sweeps from end to end and back" {
  motion = Motion { speed: 2.0, reach: 0.0, period: 2.0 }
  places = [0.0, 2.0, 4.0, 6.0, 8.0].map(seconds => motion.pose_at(seconds, 9).trolley)
  expect places == [4500, 8500, 4500, 500, 4500]
}

test "the container swings to each side, and is fastest in the middle" {
  motion = Motion { speed: 0.0, reach: 0.5, period: 2.0 }
  poses = [0.0, 0.5, 1.0, 1.5].map(seconds => motion.pose_at(seconds, 8))
  expect poses.map(pose => pose.swing) == [0, 500, 0, -500]
  expect poses.map(pose => pose.velocity) == [1571, 0, -1571, 0]
}

test "the crane still moves when the page has been open for a month" {
  motion = Motion { speed: 2.0, reach: 0.5, period: 2.0 }
  expect motion.pose_at(30.0 * 86_400.0 + 2.5, 9).swing == 500
}

test "the speed at release is the trolley's and the swing's together" {
  steady = Motion { speed: 2.0, reach: 0.0, period: 2.0 }
  swaying = Motion { speed: 2.0, reach: 0.5, period: 2.0 }

  // At 0 and 4 seconds the trolley is in the middle, going right and then left. Its rounded turns
  // make it a little faster than its average there.
  expect [0.0, 4.0].map(seconds => steady.pose_at(seconds, 9).velocity) == [2247, -2247]
  expect [0.0, 4.0].map(seconds => swaying.pose_at(seconds, 9).velocity) == [3817, -676]
}
