// What a drop would add to the bill, before it's made.
import ./bill { bill_for }
import ./crane { Pose, middle_of }
import ./hold { Stowed }
import ./loading { Loading }

// `stranded` counts the containers next in the queue that the drop would leave with no place.
pub data Forecast { cost: Int, stranded: Int }

// This makes the drop on a copy, so that it can't disagree with the bill.
pub fn forecast(loading: Loading, box: Stowed) -> Forecast {
  var trial = copy loading
  trolley = middle_of(box.column, box.container.length)
  _ = trial.release(Pose { trolley, swing: 0, velocity: 0 })
  (before, after) = (bill_for(loading), bill_for(trial))
  Forecast {
    cost: after.total() - before.total(),
    stranded: after.left_ashore - before.left_ashore,
  }
}
