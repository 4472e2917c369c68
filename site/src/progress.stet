// A game that's under way, in the form that's saved. It holds no cells and no fees, just the drops.
// Those are made again by the game's own rules, so no saved text can give a hold that breaks them.
import json { Json }
import ./charters { Booking }
import ./crane { Pose }
import ./forecast { released }
import ./hold { Column }
import ./loading { Landing, Loading }

// `drops` has the column of every drop, including the bad ones and one that's still falling.
// `stamp` is new at each save, so that two tabs which made the same drops can tell whose this is.
pub data Progress { booking: Booking, drops: List<Column>, stamp: Text }
pub Progress is Json { is_saved = true }

// A game comes back with its last drop about to land, since that may still have been falling.
pub data LastDrop { before: Loading, pose: Pose }

// It's none if there are no drops, or if one of them couldn't have been made.
pub fn last_drop(start: Loading, drops: [Column]) -> LastDrop? {
  claim (result is none) == (drops.is_empty() or after_drops(start, drops) is none)
  claim if result is some(last) {
    after_drops(start, drops) == some(released(last.before, last.pose))
  }

  column = try drops.last()
  before = try replay(start, drops[..drops.size - 1])
  pose = try before.pose_over(column)
  LastDrop { before, pose }
}

fn replay(start: Loading, drops: [Column]) -> Loading? {
  claim result == after_drops(start, drops)

  var loading = copy start
  for at, column in drops {
    invariant after_drops(start, drops[..at]) == some(loading)

    pose = try loading.pose_over(column)
    _ = loading.release(pose)
  }

  loading
}

// The loading after each of these drops in turn. It's none if one couldn't have been made.
spec fn after_drops(start: Loading, drops: [Column]) -> Loading? {
  column = drops.last() else return some(start)
  before = try after_drops(start, drops[..drops.size - 1])
  released(before, try before.pose_over(column))
}

// Whatever pose a drop is made from, its column is all that has to be saved. So by induction, the
// columns of a game's drops give back its hold, queue, containers ashore and bad drops.
pub proof fn a_game_comes_back(
  start: Loading,
  drops: [Column],
  now: Loading,
  pose: Pose,
  landing: Landing,
) {
  require after_drops(start, drops) == some(now) and now.preview(pose) == landing
  claim if released(now, pose) returns next {
    after_drops(start, drops + [landing.box.column]) == some(next)
  }
}

// What's saved reads back as it was.
pub proof fn progress_reads_back(progress: Progress) {
  claim json.try_decode<Progress>(json.encode(progress)) == progress
}
