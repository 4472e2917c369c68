import random
import ./charters { Route }

fn resumed(start: Loading, drops: [Column]) -> Loading? {
  last = try last_drop(start, drops)
  released(last.before, last.pose)
}

test "any game on any voyage comes back from its text, at every drop" (
  booking: Booking,
  seed: u32,
) {
  var rng = random.new(Int(seed)), loading = booking.charter().start_loading()
  var progress = Progress { booking, drops: [], stamp: "" }
  while not loading.is_finished() {
    pose = Pose { trolley: rng.below(loading.hold.columns * 1000), swing: 400, velocity: -900 }
    progress.drops.push(loading.release(pose)?.box.column else panic("a container is waiting"))

    found = json.decode<Progress>(json.encode(progress))
    expect resumed(found.booking.charter().start_loading(), found.drops) == loading
  }
}

test "drops that couldn't have been made are refused" {
  start = Route.maiden.charter().start_loading()
  expect last_drop(start, []) is none

  // The hold has six columns, and the second container is two cells long.
  expect last_drop(start, [5, 4]) is not none
  expect last_drop(start, [6]) is none and last_drop(start, [5, 5]) is none
  expect last_drop(start, [6, 0, 1]) is none

  // The tenth drop finishes the loading.
  expect last_drop(start, [0, 1, 3, 1, 0, 4, 3, 3, 3, 0]) is not none
  expect last_drop(start, [0, 1, 3, 1, 0, 4, 3, 3, 3, 0, 0]) is none
}
