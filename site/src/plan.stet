// Where a plan for the rest of the loading leads. It's tried by the game's own rules, so nothing
// rests on the search that proposed it.
import ./bill { bill_for }
import ./forecast { the_price_of_a_drop }
import ./hold { Column }
import ./loading { Loading }

// The loading after a drop at each of these columns. It's none unless they're all firm, and leave
// her fully loaded.
pub fn followed(loading: Loading, plan: [Column]) -> Loading? {
  claim result == end_of(loading, plan)

  var now = copy loading
  for at, column in plan {
    invariant end_of(now, plan[at..]) == end_of(loading, plan)

    now = try stowed_at(now, column)
  }

  if now.is_finished() { now } else { none }
}

pub spec fn end_of(loading: Loading, plan: [Column]) -> Loading? {
  column = plan.first() else return if loading.is_finished() { some(loading) } else { none }
  end_of(try stowed_at(loading, column), plan[1..])
}

// The loading after a drop at this column. It's none unless that's firm.
pub fn stowed_at(loading: Loading, column: Column) -> Loading? {
  var after = copy loading
  if after.release_at(column)?.fit == some(:firm) { after } else { none }
}

// A plan makes no bad drop, and the bill never falls on the way to its end.
pub proof fn a_plan_only_adds(loading: Loading, plan: [Column], end: Loading) {
  require end_of(loading, plan) == some(end)
  claim end.bad_drops == loading.bad_drops and bill_for(loading).total() <= bill_for(end).total()

  if plan.first() is some(column)
      and stowed_at(loading, column) is some(next)
      and loading.pose_over(column) is some(pose)
      and loading.preview(pose) is some(landing) {
    the_price_of_a_drop(loading, pose, landing)
    a_plan_only_adds(next, plan[1..], end)
  }
}

// Bad drops don't change where a plan leads.
pub proof fn a_plan_outlasts_bad_drops(a: Loading, b: Loading, plan: [Column], end: Loading) {
  require a.is_laid_out_as(b) and end_of(a, plan) == some(end)
  claim end_of(b, plan) is some(other)
    and other.is_laid_out_as(end)
    and other.bad_drops - b.bad_drops == end.bad_drops - a.bad_drops

  if plan.first() is some(column)
      and stowed_at(a, column) is some(next_a)
      and stowed_at(b, column) is some(next_b) {
    a_plan_outlasts_bad_drops(next_a, next_b, plan[1..], end)
  }
}
