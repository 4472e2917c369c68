// A loading as the player makes it, one move at a time, with the helps that can be paid for.
import json { Json }
import ./bill { Bill, bill_for }
import ./hold { Column, Stowed, lowered }
import ./loading { Loading }
import ./plan { followed }

// A drop names the column where the container comes down, whether or not it can stay there. Asking
// the bosun names the plan that his search proposed.
pub type Move = drop(Column) | ask(List<Column>) | undo
pub Move is Json

// The place that the bosun has marked, and the bill that he'd finish with.
pub data Advice { place: Stowed, figure: Int }

pub type Play {
  pub readonly loading: Loading,
  // The loading just before each landing that can be undone, with the latest last.
  earlier: List<Loading> = [],
  // What's left of the bosun's plan. It's forgotten once the player stows elsewhere, or undoes.
  plan: List<Column> = [],
  is_marked: Bool = false,
  times_asked: Int = 0,
  undos: Int = 0,
}
  // Every container that's aboard can be undone, apart from any that the play began with.
  claim every i, before in @earlier {
    before.hold.stowed.size == @loading.hold.stowed.size - @earlier.size + i
  }
  // However far back it goes, the cargo is the same.
  claim every before in @earlier { is_permutation(before.cargo(), @loading.cargo()) }

pub fn Play.new(take loading: Loading) -> Play {
  claim result.loading == loading and result.bill() == bill_for(loading) and not result.can_undo()

  Play { loading }
}

// The bill if the ship sailed with what's aboard now.
pub fn Play.bill(self) -> Bill { @with_helps(bill_for(@loading)) }

fn Play.with_helps(self, bill: Bill) -> Bill {
  Bill { ..bill, advice: @times_asked, undos: @undos }
}

// The bill that this plan would finish with. It's none if the plan doesn't work from here.
fn Play.figure_for(self, plan: [Column]) -> Int? {
  @with_helps(bill_for(try followed(@loading, plan))).total()
}

pub fn Play.advice(self) -> Advice? {
  if not @is_marked { return none }
  figure = @figure_for(@plan) else panic("a plan is kept only while it works")
  Advice { place: lowered(@loading.hold.stowed, @loading.waiting[0], @plan[0]), figure }
}

pub fn Play.can_ask(self) -> Bool { not @is_marked and not @loading.is_finished() }
pub fn Play.can_undo(self) -> Bool { not @earlier.is_empty() }

// The play after this move. It's none if the move can't be made.
pub fn Play.after(take self, move: Move) -> Play? {
  // No move loses or repeats a container.
  claim if result is some(next) { is_permutation(next.loading.cargo(), @loading.cargo()) }

  match move {
    :drop(column) => @after_drop(column)
    :ask(proposal) => @after_asking(proposal)
    :undo => @after_undo()
  }
}

fn Play.after_drop(take self, column: Column) -> Play? {
  pose = try @loading.pose_over(column)
  var next = self
  if next.loading.preview(pose)?.fit == some(:firm) {
    next.earlier.push(copy next.loading)
    next.is_marked = false
    next.plan = if next.plan.first() == column { copy next.plan[1..] } else { [] }
  }

  _ = next.loading.release(pose)
  next
}

// A fresh search can do worse than an earlier one, so he keeps his plan unless this one is cheaper.
fn Play.after_asking(take self, proposal: [Column]) -> Play? {
  if not @can_ask() { return none }
  proposed = try @figure_for(proposal)
  plan = if @figure_for(@plan) is some(promised) and promised <= proposed {
    @plan
  } else {
    proposal
  }

  Play { ..self, plan, is_marked: true, times_asked: @times_asked + 1 }
}

fn Play.after_undo(take self) -> Play? {
  var next = Play { ..self, plan: [], is_marked: false, undos: @undos + 1 }
  next.loading.go_back_to(try next.earlier.pop())
  next
}
