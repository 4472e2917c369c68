// Loading the ship, one drop at a time.
import ./cargo { Container }
import ./crane { Pose, middle_of }
import ./hold { Column, Columns, Fit, Hold, Stowed, Tiers, lowered }

pub type Loading {
  pub readonly hold: Hold,
  // The first of these hangs from the crane.
  pub readonly waiting: List<Container>,
  pub readonly left_ashore: List<Container>,
  pub readonly bad_drops: Int,
}
  // The player is never handed a container that has nowhere to go.
  claim if @waiting.size > 0 { @hold.has_place_for(@waiting[0]) }
  claim @bad_drops >= 0
  claim cargo_of(@hold, @left_ashore, @waiting).all_distinct(container => container.id)

spec fn cargo_of(hold: Hold, left_ashore: [Container], waiting: [Container]) -> [Container] {
  hold.stowed.map(box => box.container) + left_ashore + waiting
}

// Where a drop came down, and whether it could stay there.
pub data Landing { box: Stowed, fit: Fit }

pub fn Loading.new(columns: Columns, tiers: Tiers, take cargo: List<Container>) -> Loading {
  proved require cargo.all_distinct(container => container.id)
  claim never panics
  claim result.hold.stowed.is_empty() and result.left_ashore + result.waiting == cargo
  claim result.hold.columns == columns and result.hold.tiers == tiers and result.bad_drops == 0
  claim every container in result.left_ashore { not result.hold.has_place_for(container) }

  hold = Hold(columns, tiers)
  skipped = count_misfits(hold, cargo)
  Loading { hold, waiting: cargo[skipped..], left_ashore: cargo[..skipped], bad_drops: 0 }
}

// How many containers at the front of the queue have no place in the hold.
fn count_misfits(hold: Hold, queue: [Container]) -> Size {
  claim result <= queue.size
  claim every i in 0..result { not hold.has_place_for(queue[i]) }
  claim if result < queue.size { hold.has_place_for(queue[result]) }

  queue.find_where(container => hold.has_place_for(container)) else queue.size
}

// Every container, whether it's aboard, left ashore or still waiting.
pub spec fn Loading.cargo(self) -> [Container] { cargo_of(@hold, @left_ashore, @waiting) }

pub fn Loading.is_finished(self) -> Bool { @waiting.is_empty() }

// What would happen if the crane let go now. It's none if there's nothing left to load.
pub fn Loading.preview(self, pose: Pose) -> Landing? {
  claim never panics
  claim (result is none) == @waiting.is_empty()
  claim if result is some(landing) {
    column = pose.landing_column(@waiting[0].length, @hold.columns)
    landing.box == lowered(@hold.stowed, @waiting[0], column)
      and landing.fit == @hold.fit(@waiting[0], column)
  }

  container = try @waiting.first()
  column = pose.landing_column(container.length, @hold.columns)
  Landing { box: lowered(@hold.stowed, container, column), fit: @hold.fit(container, column) }
}

// A pose that lands the next container at this column, if there is one. Code that has a column
// calls `preview_at` or `release_at`, which both go by this.
pub fn Loading.pose_over(self, column: Column) -> Pose? {
  claim never panics
  claim if result is some(pose) { @preview(pose)?.box.column == some(column) }
  claim (result is none) == every pose: Pose { @preview(pose)?.box.column != some(column) }

  next = try @waiting.first()
  if column > @hold.last_start(next) { return none }
  Pose { trolley: middle_of(column, next.length), swing: 0, velocity: 0 }
}

// What a drop at this column would do. It's none if no pose lands the next container there.
pub fn Loading.preview_at(self, column: Column) -> Landing? { @preview(try @pose_over(column)) }

// Loading can always go on: some pose of the crane gives the next container a firm place.
pub proof fn a_firm_drop_is_possible(loading: Loading) {
  require not loading.is_finished()
  claim any pose: Pose { loading.preview(pose)?.fit == some(:firm) }

  next = loading.waiting[0]
  prove every column in 0..=loading.hold.last_start(next) {
    pose = Pose { trolley: middle_of(column, next.length), swing: 0, velocity: 0 }
    loading.preview(pose)?.fit == some(loading.hold.fit(next, column))
  }
}

// Lets go of the container. If it isn't firm where it lands, the crane takes it back.
pub fn Loading.release(edit self, pose: Pose) -> Landing? {
  claim never panics except [too_many_bad_drops]
  claim result == (old self).preview(pose)
  claim match result {
    some(landing) if landing.fit == :firm =>
      @hold.stowed == old @hold.stowed + [landing.box] and @bad_drops == old @bad_drops
    some(_) => @hold.stowed == old @hold.stowed
      and @waiting == old @waiting
      and @left_ashore == old @left_ashore
      and @bad_drops == old @bad_drops + 1
    none => identical(self, old self)
  }

  // The rest of the queue keeps its order, and whatever leaves it is listed as left ashore.
  claim if result?.fit == some(:firm) {
    @left_ashore + @waiting == old @left_ashore + (old @waiting)[1..]
  }

  // No container is lost or made up, none comes back from ashore, and the hold keeps its size.
  claim is_permutation(@cargo(), (old self).cargo())
  claim @left_ashore.size >= (old @left_ashore).size
  claim @hold.columns == old @hold.columns and @hold.tiers == old @hold.tiers

  claim every i in (old @left_ashore).size..@left_ashore.size {
    not @hold.has_place_for(@left_ashore[i])
  }

  landing = try @preview(pose)
  if @hold.load(landing.box.container, landing.box.column) != :firm {
    @bad_drops = @bad_drops.checked_add(1) else too_many_bad_drops()
    return landing
  }

  @waiting.remove(0)
  skipped = count_misfits(@hold, @waiting)
  @left_ashore.extend(@waiting[..skipped])
  @waiting.remove_range(0, skipped)
  landing
}

// Makes the drop that `preview_at` tells of.
pub fn Loading.release_at(edit self, column: Column) -> Landing? {
  claim result == (old self).preview_at(column)

  @release(try @pose_over(column))
}

// The loading after a release from this pose, which is how a claim speaks of one.
pub fn released(loading: Loading, pose: Pose) -> Loading {
  var trial = copy loading
  _ = trial.release(pose)
  trial
}

// Whether every container is in the same place in both.
pub spec fn Loading.is_laid_out_as(self, other: Loading) -> Bool {
  @hold == other.hold and @waiting == other.waiting and @left_ashore == other.left_ashore
}

// Puts every container back where it was in `earlier`. The bad drops since then still count.
pub fn Loading.go_back_to(edit self, take earlier: Loading) {
  claim @is_laid_out_as(earlier) and @bad_drops == old @bad_drops

  self = Loading { ..earlier, bad_drops: @bad_drops }
}

fn too_many_bad_drops() -> never { panic("nobody makes 2^63 bad drops") }
