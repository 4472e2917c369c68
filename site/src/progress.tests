import random
import ./bosun
import ./charters { Route }

fn resumed(text: Str) -> Play? {
  found = try json.try_decode<Progress>(text)
  last = try last_move(found.booking.charter().start_loading(), found.moves)
  last.before.after(last.move)
}

fn last_drop(start: Loading, drops: [Column]) -> LastMove? {
  last_move(start, drops.map(column => Move.drop(column)))
}

test "any game on any voyage comes back from its text, at every drop" (
  booking: Booking,
  seed: u32,
) {
  var rng = random.new(Int(seed)), loading = booking.charter().start_loading()
  var progress = Progress { booking, moves: [], stamp: "" }
  while not loading.is_finished() {
    pose = Pose { trolley: rng.below(loading.hold.columns * 1000), swing: 400, velocity: -900 }
    column = loading.release(pose)?.box.column else panic("a container is waiting")
    progress.moves.push(:drop(column))
    expect resumed(json.encode(progress))?.loading == loading
  }
}

test "drops that couldn't have been made are refused" {
  start = Route.maiden.charter().start_loading()
  expect last_drop(start, []) is none

  // The hold has six columns, and the second container is two cells long.
  expect last_drop(start, [5, 4]) is not none
  expect last_drop(start, [6]) is none and last_drop(start, [5, 5]) is none
  expect last_drop(start, [6, 0, 1]) is none

  // The tenth drop finishes the loading.
  expect last_drop(start, [0, 1, 3, 1, 0, 4, 3, 3, 3, 0]) is not none
  expect last_drop(start, [0, 1, 3, 1, 0, 4, 3, 3, 3, 0, 0]) is none
}

test "a game with advice and undos comes back from its text, at every move" (seed: u32) {
  booking = Booking.route(:maiden)
  var rng = random.new(Int(seed)), play = Play(booking.charter().start_loading())
  var progress = Progress { booking, moves: [], stamp: "" }
  for _ in 0..30 {
    move: Move = match rng.below(6) {
      0 => :undo
      1 => :ask(bosun.plan_for(play.loading))
      2 | 3 => :drop(play.advice()?.place.column else rng.below(6))
      else => :drop(rng.below(6))
    }

    play = play.after(move) else continue
    progress.moves.push(move)
    expect resumed(json.encode(progress)) == play
  }
}

test "helps that couldn't have been had are refused" {
  start = Route.maiden.charter().start_loading()
  ask = Move.ask(bosun.plan_for(start))
  expect last_move(start, [ask, :drop(0), :undo, ask]) is not none
  expect last_move(start, [:undo]) is none and last_move(start, [:drop(0), :undo, :undo]) is none
  expect last_move(start, [ask, ask]) is none and last_move(start, [:ask([0])]) is none
}

test "a game that was saved as a list of drops comes back, and can be undone" {
  play = resumed(`{"booking":{"route":"maiden"},"drops":[0,0,1,3,1,0,4,3],"stamp":"x"}`)
  expect play?.bill().total() == 150 and play?.after(:undo)?.bill().total() == 100
}
