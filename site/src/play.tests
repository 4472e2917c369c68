import random
import ./charters { Booking, Route }
import ./sketches { sketch }

fn played(route: Route, moves: [Move]) -> Play {
  var play = Play(route.charter().start_loading())
  for move in moves {
    play = play.after(move) else panic("that move can't be made")
  }

  play
}

fn drops(columns: [Column]) -> List<Move> { columns.map(column => Move.drop(column)) }

test "an undo takes a container's lifts and strandings off the bill, and costs $50" {
  stranding = played(:maiden, drops([3, 1, 1, 3, 5, 1]))
  expect stranding.bill() == Bill { lifts: 1, bad_drops: 0, left_ashore: 2 }

  undone = stranding.after(:undo) else panic("six are aboard")
  expect undone.loading == played(:maiden, drops([3, 1, 1, 3, 5])).loading
  expect undone.bill().total() == 50
}

test "an undo passes over bad drops, whose fees stay, and stops at an empty hold" {
  // The second drop overhangs, and the last two are over the top.
  once = played(:maiden, drops([0, 0, 1, 1, 1, 1, 1, 1]) + [:undo])
  expect sketch(once.loading.hold) == [".4....", ".1....", "544..."]
  expect once.bill() == Bill { lifts: 1, bad_drops: 3, left_ashore: 0, undos: 1 }

  empty = played(:maiden, drops([0, 0]) + [:undo])
  expect empty.bill().total() == 100 and empty.after(:undo) is none
}

// The model keeps just the columns of the drops that stand, and loads them afresh each time.
test "after any drops and undos, she's as if just the drops that stand had been made" (
  booking: Booking,
  seed: u32,
) {
  start = booking.charter().start_loading()
  var rng = random.new(Int(seed)), play = Play(start)
  var standing = List<Column>(), penalties = 0
  for _ in 0..60 {
    if rng.below(4) == 0 {
      expect (play.after(:undo) is none) == standing.is_empty()
      play = play.after(:undo) else continue
      _ = standing.pop()
      penalties += 50
    } else {
      column = rng.below(start.hold.columns)
      play = play.after(:drop(column)) else continue
      is_stowed = play.loading.hold.stowed.size > standing.size
      if is_stowed { standing.push(column) } else { penalties += 50 }
    }

    var afresh = copy start
    for column in standing {
      _ = afresh.release(afresh.pose_over(column) else panic("it was made"))
    }

    expect play.loading.hold == afresh.hold and play.loading.waiting == afresh.waiting
    expect play.loading.left_ashore == afresh.left_ashore
    expect play.bill().total() == bill_for(afresh).total() + penalties
  }
}
