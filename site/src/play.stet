// A loading as the player makes it, one move at a time, with the helps that can be paid for.
import ./bill { Bill, bill_for }
import ./hold { Column }
import ./loading { Loading }

// A drop names the column where the container comes down, whether or not it can stay there.
pub type Move = drop(Column) | undo

pub type Play {
  pub readonly loading: Loading,
  // The loading just before each landing that can be undone, with the latest last.
  earlier: List<Loading> = [],
  pub readonly undos: Int = 0,
}
  // Every container that's aboard can be undone, apart from any that the play began with.
  claim every i, before in @earlier {
    before.hold.stowed.size == @loading.hold.stowed.size - @earlier.size + i
  }
  // However far back it goes, the cargo is the same.
  claim every before in @earlier { is_permutation(before.cargo(), @loading.cargo()) }

pub fn Play.new(take loading: Loading) -> Play {
  claim result.loading == loading and result.bill() == bill_for(loading) and not result.can_undo()

  Play { loading }
}

// The bill if the ship sailed with what's aboard now.
pub fn Play.bill(self) -> Bill { Bill { ..bill_for(@loading), undos: @undos } }

pub fn Play.can_undo(self) -> Bool { not @earlier.is_empty() }

// The play after this move. It's none if the move can't be made.
pub fn Play.after(self, move: Move) -> Play? {
  // No move loses or repeats a container.
  claim if result is some(next) { is_permutation(next.loading.cargo(), @loading.cargo()) }

  match move {
    :drop(column) => @after_drop(column)
    :undo => @after_undo()
  }
}

fn Play.after_drop(self, column: Column) -> Play? {
  pose = try @loading.pose_over(column)
  var next = copy self
  if next.loading.release(pose)?.fit == some(:firm) { next.earlier.push(copy @loading) }
  next
}

fn Play.after_undo(self) -> Play? {
  var next = copy self
  next.loading.go_back_to(try next.earlier.pop())
  next.undos += 1
  next
}
