// Which containers the crew has to move at a port.
import ./cargo { Port }
import ./hold { Stowed, is_bottom_up }

pub type Fate = stays | lifted | delivered

// A container comes out straight up, so anything over it is in its way, even across a gap.
pub fn covers(upper: Stowed, lower: Stowed) -> Bool {
  claim result
    == (upper.tier > lower.tier and any column: Int {
      upper.fills(column, upper.tier) and lower.fills(column, lower.tier)
    })

  upper.tier > lower.tier and upper.shares_column(lower)
}

// The rule for one container, given the fates of those under it.
pub spec fn fate_by_rule(stowed: [Stowed], fates: [Fate], box: Stowed, port: Port) -> Fate {
  is_in_the_way = any i in 0..min(stowed.size, fates.size) {
    fates[i] != :stays and covers(box, stowed[i])
  }

  if box.container.port == port { :delivered } else if is_in_the_way { :lifted } else { :stays }
}

pub spec fn follows_the_rule(stowed: [Stowed], fates: [Fate], port: Port) -> Bool {
  fates.size == stowed.size
    and every i, box in stowed { fates[i] == fate_by_rule(stowed, fates, box, port) }
}

// No crew could lift less. If `taken` is any set of containers that has this port's, and that can
// be got out with nothing left over it, then it has all those that the rule moves.
pub proof fn no_crew_moves_less(stowed: [Stowed], fates: [Fate], port: Port, taken: [Stowed]) {
  require is_bottom_up(stowed) and follows_the_rule(stowed, fates, port)
  require every box in stowed {
    if box.container.port == port or taken.any(lower => covers(box, lower)) { taken.has(box) }
  }

  claim every i, box in stowed { fates[i] == :stays or taken.has(box) }
}

// What happens to each container at this port.
pub fn fates_at(port: Port, stowed: [Stowed]) -> List<Fate> {
  proved require is_bottom_up(stowed)
  claim follows_the_rule(stowed, result, port)

  // Nobody pays to lift a container unless a delivery lies in a lower tier.
  claim every i, box in stowed {
    if result[i] == :lifted {
      any other in stowed { other.container.port == port and other.tier < box.tier }
    }
  }

  // Nothing is ever pulled out from under a container that's still in the hold.
  claim every i, upper in stowed {
    every j, lower in stowed {
      if covers(upper, lower) and result[j] != :stays { result[i] != :stays }
    }
  }

  var fates = List<Fate>()
  for at, box in stowed {
    invariant fates.size == at
    invariant every i in 0..at { fates[i] == fate_by_rule(stowed, fates, stowed[i], port) }

    fates.push(
      if box.container.port == port {
        :delivered
      } else if covers_a_move(box, stowed, fates) {
        :lifted
      } else {
        :stays
      }
    )
  }

  fates
}

fn covers_a_move(box: Stowed, stowed: [Stowed], fates: [Fate]) -> Bool {
  require fates.size <= stowed.size
  claim result == (any i in 0..fates.size { fates[i] != :stays and covers(box, stowed[i]) })

  for i, fate in fates {
    if fate != :stays and covers(box, stowed[i]) { return true }
  }

  false
}
