// A loading as the player makes it, one move at a time, with the helps that can be paid for.
import json { Json }
import ./bill { Bill, bill_for }
import ./hold { Column, Stowed, lowered }
import ./loading { Landing, Loading }
import ./plan { a_plan_only_adds, a_plan_outlasts_bad_drops, end_of, followed }

// A drop names the column where the container comes down, whether or not it can stay there. Asking
// the bosun names the plan that his search proposed.
pub type Move = drop(Column) | ask(List<Column>) | undo
pub Move is Json

// The place that the bosun has marked, and the bill that he'd finish with.
pub data Advice { place: Stowed, figure: Int }

pub type Play {
  pub readonly loading: Loading,
  // The loading just before each landing that can be undone, with the latest last.
  earlier: List<Loading> = [],
  // What's left of the bosun's plan. It's forgotten once the player stows elsewhere, or undoes.
  plan: List<Column> = [],
  is_marked: Bool = false,
  times_asked: Int = 0,
  undos: Int = 0,
}
  // Every container that's aboard can be undone, apart from any that the play began with.
  claim every i, before in @earlier {
    before.hold.stowed.size == @loading.hold.stowed.size - @earlier.size + i
  }
  // However far back it goes, the cargo is the same.
  claim every before in @earlier { is_permutation(before.cargo(), @loading.cargo()) }

pub fn Play.new(take loading: Loading) -> Play {
  claim result.loading == loading and result.bill() == bill_for(loading) and not result.can_undo()

  Play { loading }
}

// The bill if the ship sailed with what's aboard now.
pub fn Play.bill(self) -> Bill { @with_helps(bill_for(@loading)) }

fn Play.with_helps(self, bill: Bill) -> Bill {
  Bill { ..bill, advice: @times_asked, undos: @undos }
}

// The bill that this plan would finish with. It's none if the plan doesn't work from here.
fn Play.figure_for(self, plan: [Column]) -> Int? {
  @with_helps(bill_for(try followed(@loading, plan))).total()
}

pub fn Play.advice(self) -> Advice? {
  if not @is_marked { return none }
  figure = @figure_for(@plan) else panic("a plan is kept only while it works")
  Advice { place: lowered(@loading.hold.stowed, @loading.waiting[0], @plan[0]), figure }
}

pub fn Play.can_ask(self) -> Bool { not @is_marked and not @loading.is_finished() }
pub fn Play.can_undo(self) -> Bool { not @earlier.is_empty() }

// The play after this move. It's none if the move can't be made.
pub fn Play.after(take self, move: Move) -> Play? {
  // No move loses or repeats a container.
  claim if result is some(next) { is_permutation(next.loading.cargo(), @loading.cargo()) }

  // A drop is charged nothing for help.
  claim if move is :drop(_) and result is some(next) {
    next.times_asked == @times_asked and next.undos == @undos
  }

  match move {
    :drop(column) => @after_drop(column)
    :ask(proposal) => @after_asking(proposal)
    :undo => @after_undo()
  }
}

fn Play.after_drop(take self, column: Column) -> Play? {
  landing = try @loading.preview_at(column)
  var next = self
  if landing.fit == :firm {
    next.earlier.push(copy next.loading)
    next.is_marked = false
    next.plan = if next.plan.first() == column { copy next.plan[1..] } else { [] }
  }

  _ = next.loading.release_at(column)
  next
}

// A fresh search can do worse than an earlier one, so he keeps his plan unless this one is cheaper.
fn Play.after_asking(take self, proposal: [Column]) -> Play? {
  if not @can_ask() { return none }
  proposed = try @figure_for(proposal)
  plan = if @figure_for(@plan) is some(promised) and promised <= proposed {
    @plan
  } else {
    proposal
  }

  Play { ..self, plan, is_marked: true, times_asked: @times_asked + 1 }
}

fn Play.after_undo(take self) -> Play? {
  var next = Play { ..self, plan: [], is_marked: false, undos: @undos + 1 }
  next.loading.go_back_to(try next.earlier.pop())
  next
}

// An undo is refused only with nothing to undo. It costs $50, takes back no other fee for a mistake
// or a help, and ends any advice.
pub proof fn the_price_of_an_undo(play: Play) {
  claim if play.after(:undo) returns after { (after is not none) == play.can_undo() }
  claim if play.after(:undo) returns some(next) {
    (before, after) = (play.bill(), next.bill())
    after.undos == before.undos + 1
      and after.advice == before.advice
      and after.bad_drops == before.bad_drops
      and next.loading.hold.stowed.size == play.loading.hold.stowed.size - 1
      and next.advice() is none
  }
}

// Whether every container is in the same place in both, and would be after any number of undos.
spec fn Play.stands_as(self, other: Play) -> Bool {
  @loading.is_laid_out_as(other.loading) and @earlier == other.earlier
}

// An undo gives back exactly what there was before a stow, however she came to stand as it left
// her. Advice and bad drops leave her standing as she was. So by induction, that holds for any run
// of moves.
pub proof fn an_undo_takes_back_a_stow(play: Play, move: Move, next: Play, later: Play) {
  require move != :undo and play.after(move) == some(next) and later.stands_as(next)

  spec is_stow = next.loading.hold.stowed.size > play.loading.hold.stowed.size
  claim is_stow or next.stands_as(play)
  claim if is_stow and later.after(:undo) returns undone {
    undone is some(back) and back.stands_as(play)
  }
}

// Advice costs $25, moves nothing, and can't be had twice for one container, or with none to load.
pub proof fn the_price_of_advice(play: Play, proposal: List<Column>, next: Play) {
  require play.after(:ask(proposal)) == some(next)
  claim next.loading == play.loading and not play.loading.is_finished() and not play.is_marked
  claim next.bill() == Bill { ..play.bill(), advice: play.bill().advice + 1 }
  claim if next.advice() returns given {
    given is some(advice)
      and play.figure_for(proposal) is some(proposed)
      and advice.figure <= proposed + 25
  }
}

// He answers whenever there's a container to load, no mark yet, and a plan that works.
pub proof fn the_bosun_answers(play: Play, proposal: List<Column>) {
  require not play.loading.is_finished()
    and not play.is_marked
    and play.figure_for(proposal) is not none
  claim if play.after(:ask(proposal)) returns next { next is not none }
}

// The bosun's word is the figure for the plan that he's keeping, whether or not a mark shows it.
spec fn Play.word(self) -> Int? { @figure_for(@plan) }

// His figure is his word, and his mark is where the crane's container would stand firm.
pub proof fn advice_is_sound(play: Play, advice: Advice) {
  require play.advice() == some(advice)
  claim play.word() == some(advice.figure) and play.plan.first() == some(advice.place.column)
  claim play.loading.pose_over(advice.place.column) is some(pose)
    and play.loading.preview(pose) == some(Landing { box: advice.place, fit: :firm })
}

// The bill is never over his word, and meets it once she's loaded.
pub proof fn the_bill_keeps_within_his_word(play: Play, word: Int) {
  require play.word() == some(word)
  claim play.bill().total() <= word
  claim if play.loading.is_finished() { play.bill().total() == word }

  if end_of(play.loading, play.plan) is some(end) { a_plan_only_adds(play.loading, play.plan, end) }
}

// Short of an undo or a stow elsewhere, his word rises only by the fees for advice and bad drops.
pub proof fn the_bosun_keeps_his_word(play: Play, word: Int, move: Move, next: Play) {
  require play.word() == some(word) and play.after(move) == some(next) and move != :undo
  require if move is :drop(column) and next.loading.hold != play.loading.hold {
    play.plan.first() == some(column)
  }

  spec asks = next.times_asked - play.times_asked
  spec misses = next.loading.bad_drops - play.loading.bad_drops
  claim if next.word() returns kept { kept is some(now) and now <= word + 25 * asks + 50 * misses }

  if end_of(play.loading, play.plan) is some(end) and misses > 0 {
    a_plan_outlasts_bad_drops(play.loading, next.loading, play.plan, end)
  }
}

// A stow anywhere ends his advice. A bad drop leaves the mark, and adds its fee to the figure.
pub proof fn advice_lasts_until_a_stow(play: Play, advice: Advice, column: Column, next: Play) {
  require play.advice() == some(advice) and play.after(:drop(column)) == some(next)
  claim if next.advice() returns left {
    if next.loading.hold == play.loading.hold {
      left is some(kept) and kept.place == advice.place and kept.figure == advice.figure + 50
    } else {
      left is none
    }
  }

  if end_of(play.loading, play.plan) is some(end) and next.loading.hold == play.loading.hold {
    a_plan_outlasts_bad_drops(play.loading, next.loading, play.plan, end)
  }
}
