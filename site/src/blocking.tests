import ./cargo { Length }
import ./hold { Hold }
import ./sketches { container, hold_with }

test "a container that's on top is delivered without moving anything" {
  expect fates_at(:redcliff, hold_with([(3, 2, 0), (1, 2, 0)]).stowed) == [:stays, :delivered]
}

test "a container that's over a delivery is lifted, and its neighbor isn't" {
  hold = hold_with([(1, 1, 0), (2, 1, 1), (3, 1, 0), (3, 1, 1)])
  expect fates_at(:redcliff, hold.stowed) == [:delivered, :stays, :lifted, :stays]
}

test "a container can block through another, from a column that the delivery isn't in" {
  hold = hold_with([(1, 1, 0), (5, 1, 2), (4, 3, 0), (2, 1, 2)])
  expect fates_at(:redcliff, hold.stowed) == [:delivered, :stays, :lifted, :lifted]
}

test "a bridge blocks a container that it doesn't touch" {
  hold = hold_with([(5, 1, 0), (5, 1, 0), (1, 1, 1), (5, 1, 2), (5, 1, 2), (4, 3, 0)])
  expect fates_at(:redcliff, hold.stowed) == [:stays, :stays, :delivered, :stays, :stays, :lifted]
}

test "a delivery that's over another isn't counted as lifted" {
  expect fates_at(:redcliff, hold_with([(1, 1, 0), (1, 1, 0)]).stowed) == [:delivered, :delivered]
}

test "an empty hold has nothing to move" { expect fates_at(:violet, []) == [] }

// A plain model of the crew: to get a container out, first get out whatever is in a cell above it.
fn dig_out(hold: Hold, at: Int, edit moved: Set<Int>) {
  if moved.has(at) { return }
  moved.add(at)
  box = hold.stowed[at]
  for tier in box.tier + 1..hold.tiers {
    for column in box.column..box.column + box.container.length {
      if hold.stowed.find_where(it => it.fills(column, tier)) is some(above) {
        dig_out(hold, above, edit moved)
      }
    }
  }
}

test "the crew moves what digging out each delivery would" (
  drops: [(Port, Length, u8)],
  port: Port,
) {
  var hold = Hold(6, 5)
  for id, (bound_for, length, column) in drops {
    _ = hold.load(container(bound_for.number(), length, id: id), Int(column) % (7 - length))
  }

  var moved = Set<Int>()
  for at, box in hold.stowed {
    if box.container.port == port { dig_out(hold, at, edit moved) }
  }

  for at, fate in fates_at(port, hold.stowed) { expect (fate != :stays) == moved.has(at) }
}
