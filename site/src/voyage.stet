// What happens to a loaded hold at each of the five ports.
import ./blocking { Fate, fates_at, follows_the_rule }
import ./cargo { Port }
import ./hold { Hold, Stowed }
import ./reckoning { lifts_due }

// A call at one port. `fates` has an entry for each container that's aboard on arrival.
pub type Call {
  pub readonly port: Port,
  pub readonly arriving: Hold,
  pub readonly fates: List<Fate>,
  pub readonly leaving: Hold,
}
  claim follows_the_rule(@arriving.stowed, @fates, @port)
  // The port takes its own containers and no others, and the rest keep their columns and order.
  claim @leaving.footprints() == @arriving.footprints().filter(it => it.container.port != @port)
  // Those that weren't in the way haven't moved.
  claim every i, box in @arriving.stowed {
    if @fates[i] == :stays { @leaving.stowed.has(box) }
  }
  claim @leaving.columns == @arriving.columns and @leaving.tiers == @arriving.tiers

pub fn Call.count(self, fate: Fate) -> Size { @fates.count(it => it == fate) }

fn call_at(port: Port, hold: Hold) -> Call {
  claim result.port == port and result.arriving == hold
  claim result.fates == fates_at(port, hold.stowed)
  claim result.leaving.stowed.map(box => box.container)
    == hold.stowed.map(box => box.container).filter(container => container.port != port)

  var leaving = hold
  leaving.unload(port)
  Call { port, arriving: hold, fates: fates_at(port, hold.stowed), leaving }
}

pub fn calls_of(hold: Hold) -> List<Call> {
  claim never panics
  claim result.size == 5 and result[0].arriving == hold
  claim every i in 1..5 { result[i].arriving == result[i - 1].leaving }
  claim every i, call in result {
    Int(call.port) == i and call.fates == fates_at(call.port, call.arriving.stowed)
  }

  // However the containers settle on the way, the lifts are those that the stow owed at the start.
  claim every call in result {
    call.count(:lifted) == lifts_due(call.port, hold.footprints())
  }

  // The ship ends its voyage empty.
  claim result[4].leaving.stowed.is_empty()

  var calls = List<Call>(), aboard = copy hold
  for at, port in Port.all {
    invariant if at == 0 {
      aboard == hold
    } else {
      calls[0].arriving == hold and calls[at - 1].leaving == aboard
    }

    invariant every i in 1..at { calls[i].arriving == calls[i - 1].leaving }

    invariant every container in aboard.stowed.map(box => box.container) {
      Int(container.port) >= at
    }

    invariant every call in calls {
      call.count(:lifted) == lifts_due(call.port, hold.footprints())
    }

    invariant every later: Port {
      Int(later) < at
        or lifts_due(later, aboard.footprints()) == lifts_due(later, hold.footprints())
    }

    call = call_at(port, aboard)
    proof reckoning.the_crew_lifts_what_is_due(port, aboard.stowed, call.fates, call.fates.size)
    prove every later: Port {
      if Int(later) > at {
        lifts_due(later, call.leaving.footprints()) == lifts_due(later, aboard.footprints())
      }
    } by {
      reckoning.a_delivery_leaves_later_lifts(port, later, aboard.footprints())
    }

    aboard = call.leaving
    calls.push(call)
  }

  calls
}

pub fn count_lifts(calls: [Call]) -> Int { calls.sum(call => Int(call.count(:lifted))) }

// How many times the container with this id is lifted aside.
pub fn lifts_of(id: Int, calls: [Call]) -> Size {
  claim result == calls.count(call => any i, box in call.arriving.stowed {
    box.container.id == id and call.fates[i] == :lifted
  })

  calls.count(call => {
    at = call.arriving.stowed.find_where(box => box.container.id == id) else return false
    call.fates[at] == :lifted
  })
}

// The deliveries that `box` would block if it went on top of this hold, from the first port on.
pub fn trapped_by(box: Stowed, hold: Hold) -> List<Stowed> {
  var trapped = List<Stowed>()
  for port in Port.all[..Int(box.container.port)] {
    // These can't be reached at this port until `box` has been lifted.
    var pinned: List<Stowed> = [box]
    for under in hold.stowed.reversed() {
      is_aboard = Int(under.container.port) >= Int(port)
      if is_aboard and pinned.any(above => above.shares_column(under)) { pinned.push(under) }
    }

    trapped.append(pinned.filter(it => it.container.port == port))
  }

  trapped
}
