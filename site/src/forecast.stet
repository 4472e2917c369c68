// What a drop would add to the bill, before it's made.
import ./bill { bill_for }
import ./crane { Pose }
import ./hold { Stowed }
import ./loading { Landing, Loading, released }
import ./reckoning { a_drop_adds_its_own_lifts, ports_blocked }

// `stranded` counts the containers next in the queue that the drop would leave with no place.
pub data Forecast { cost: Int, stranded: Int }

// This makes the drop on a copy, so that it can't disagree with the bill.
pub fn forecast(loading: Loading, box: Stowed) -> Forecast {
  var trial = copy loading
  _ = trial.release_at(box.column)
  (before, after) = (bill_for(loading), bill_for(trial))
  Forecast {
    cost: after.total() - before.total(),
    stranded: after.left_ashore - before.left_ashore,
  }
}

// The forecast drops from a still crane, but it's right for every pose that lands in that place.
pub proof fn the_forecast_comes_true(loading: Loading, pose: Pose, landing: Landing) {
  require loading.preview(pose) == landing
  claim if forecast(loading, landing.box) returns told and released(loading, pose) returns after {
    told.cost == bill_for(after).total() - bill_for(loading).total()
      and told.stranded == after.left_ashore.size - loading.left_ashore.size
  }
}

// A drop is charged for its own lifts and for what it strands, so it never lowers the bill.
pub proof fn the_price_of_a_drop(loading: Loading, pose: Pose, landing: Landing) {
  require loading.preview(pose) == landing

  spec lifts = ports_blocked(landing.box.footprint(), loading.hold.footprints())
  claim if released(loading, pose) returns after {
    cost = bill_for(after).total() - bill_for(loading).total()
    stranded = after.left_ashore.size - loading.left_ashore.size
    cost >= 0 and cost == if landing.fit == :firm { 100 * lifts + 400 * stranded } else { 50 }
  }

  a_drop_adds_its_own_lifts(landing.box.footprint(), loading.hold.footprints())
}
