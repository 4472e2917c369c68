// Where a plan for the rest of the loading leads. It's tried by the game's own rules, so nothing
// rests on the search that proposed it.
import ./forecast { released }
import ./hold { Column }
import ./loading { Loading }

// The loading after a drop at each of these columns. It's none unless they're all firm, and leave
// her fully loaded.
pub fn followed(loading: Loading, plan: [Column]) -> Loading? {
  column = plan.first() else return if loading.is_finished() { some(loading) } else { none }
  pose = try loading.pose_over(column)
  if loading.preview(pose)?.fit != some(:firm) { return none }
  followed(released(loading, pose), plan[1..])
}
