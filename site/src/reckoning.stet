// What a stow owes in lifts, read straight from the hold as it was loaded, with no voyage and no
// tiers. None of this runs. It's what the claims about the bill and the marker compare them with.
import ./blocking { Fate, follows_the_rule }
import ./cargo { Port }
import ./hold { Footprint, Stowed, is_bottom_up }

spec fn overlap(a: Footprint, b: Footprint) -> Bool {
  a.column < b.column + b.container.length and b.column < a.column + a.container.length
}

// Whether `top` is bound for a later port, and is over any of `dug`.
spec fn blocks(top: Footprint, port: Port, dug: [Footprint]) -> Bool {
  Int(top.container.port) > Int(port) and any under in dug { overlap(top, under) }
}

// All that comes out of the hold at this port, to be delivered or lifted aside. `stow` is in the
// order of loading.
spec fn dug_at(port: Port, stow: [Footprint]) -> [Footprint] {
  top = stow.last() else return []
  dug = dug_at(port, stow[..stow.size - 1])
  if top.container.port == port or blocks(top, port, dug) { dug + [top] } else { dug }
}

pub spec fn lifts_due(port: Port, stow: [Footprint]) -> Int {
  dug_at(port, stow).count(it => it.container.port != port)
}

pub spec fn all_lifts_due(stow: [Footprint]) -> Int { Port.all.sum(port => lifts_due(port, stow)) }

// At how many ports `top` is in the way, if it goes on this stow.
pub spec fn ports_blocked(top: Footprint, stow: [Footprint]) -> Int {
  claim 0 <= result <= Int(top.container.port)

  Port.all.count(port => blocks(top, port, dug_at(port, stow)))
}

// A drop adds its own lifts, and never changes those of the containers that were there before it.
pub proof fn a_drop_adds_its_own_lifts(top: Footprint, stow: [Footprint]) {
  claim all_lifts_due(stow + [top]) == all_lifts_due(stow) + ports_blocked(top, stow)

  prove every port in Port.all {
    lifts_due(port, stow + [top])
      == lifts_due(port, stow) + Int(blocks(top, port, dug_at(port, stow)))
  }
}

// Delivering one port's containers changes nothing for a later port.
pub proof fn a_delivery_leaves_later_lifts(earlier: Port, later: Port, stow: [Footprint]) {
  require Int(earlier) < Int(later)
  claim dug_at(later, stow.filter(it => it.container.port != earlier)) == dug_at(later, stow)

  if stow.size > 0 {
    a_delivery_leaves_later_lifts(earlier, later, stow[..stow.size - 1])
  }
}

// The crew's rule, which goes by tiers, moves the same containers. This is for the first `count`.
pub proof fn the_crew_lifts_what_is_due(port: Port, stowed: [Stowed], fates: [Fate], count: Size) {
  require is_bottom_up(stowed) and follows_the_rule(stowed, fates, port) and count <= stowed.size
  require every box in stowed { Int(box.container.port) >= Int(port) }

  spec stow = stowed.map(box => box.footprint())
  claim fates[..count].count(it => it == :lifted) == lifts_due(port, stow[..count])
  claim every i in 0..count {
    fates[i] == :stays or dug_at(port, stow[..count]).has(stow[i])
  }

  claim every dug in dug_at(port, stow[..count]) {
    any i in 0..count { fates[i] != :stays and stow[i] == dug }
  }

  if count > 0 { the_crew_lifts_what_is_due(port, stowed, fates, count - 1) }
}

// If no container is over one for an earlier port, all that comes out is being delivered.
pub proof fn a_stow_in_order_owes_nothing(port: Port, stow: [Footprint]) {
  require every later in 0..stow.size {
    every earlier in 0..later {
      if overlap(stow[later], stow[earlier]) {
        Int(stow[later].container.port) <= Int(stow[earlier].container.port)
      }
    }
  }

  claim every dug in dug_at(port, stow) { dug.container.port == port and stow.has(dug) }

  if stow.size > 0 { a_stow_in_order_owes_nothing(port, stow[..stow.size - 1]) }
}
