// A game that's under way, in the form that's saved. It holds no cells and no fees, just the moves.
// Those are made again by the game's own rules, so no saved text can give a hold that breaks them.
import json { Json }
import ./charters { Booking }
import ./crane { Pose }
import ./hold { Column }
import ./loading { Landing, Loading, released }
import ./play { Move, Play }

// `moves` has every move, including bad drops, undone ones and one that's still falling.
// `stamp` is new at each save, so that two tabs which made the same moves can tell whose this is.
pub data Progress { booking: Booking, moves: List<Move>, stamp: Text }

pub Progress is Json {
  is_saved = true
  version = 2
  fn upgrade(take old: ProgressV1) -> Progress {
    moves = old.drops.map(column => Move.drop(column))
    Progress { booking: old.booking, moves, stamp: old.stamp }
  }
}

// This is how a game was saved when every move was a drop.
data ProgressV1 { booking: Booking, drops: List<Column>, stamp: Text }
pub ProgressV1 is Json

// A game comes back with its last move about to take effect, since a drop may still have been
// falling.
pub data LastMove { before: Play, move: Move }

// It's none if there are no moves, or if one of them couldn't have been made.
pub fn last_move(start: Loading, moves: [Move]) -> LastMove? {
  claim (result is none) == (moves.is_empty() or after_moves(start, moves) is none)
  claim if result is some(last) { after_moves(start, moves) == last.before.after(last.move) }

  move = try moves.last()
  before = try replay(start, moves[..moves.size - 1])
  if before.after(move) is none { return none }
  LastMove { before, move }
}

fn replay(start: Loading, moves: [Move]) -> Play? {
  claim result == after_moves(start, moves)

  var play = Play(start)
  for at, move in moves {
    invariant after_moves(start, moves[..at]) == some(play)

    play = try play.after(move)
  }

  play
}

// The play after each of these moves in turn. It's none if one couldn't have been made.
spec fn after_moves(start: Loading, moves: [Move]) -> Play? {
  move = moves.last() else return some(Play(start))
  (try after_moves(start, moves[..moves.size - 1])).after(move)
}

// Whatever pose a drop is made from, its column is all that has to be saved. So by induction, a
// game's moves give back its hold, queue, containers ashore and fees, and all else that it has.
pub proof fn a_game_comes_back(
  start: Loading,
  moves: [Move],
  now: Play,
  pose: Pose,
  landing: Landing,
) {
  require after_moves(start, moves) == some(now) and now.loading.preview(pose) == landing

  spec move = Move.drop(landing.box.column)
  claim if now.after(move) returns next and released(now.loading, pose) returns landed {
    after_moves(start, moves + [move]) == next and next?.loading == some(landed)
  }
}

// What's saved reads back as it was.
pub proof fn progress_reads_back(progress: Progress) {
  claim json.try_decode<Progress>(json.encode(progress)) == progress
}
