import ./bill { bill_for }
import ./cargo { Length, Port }
import ./sketches { queue_of }

test "the bosun keeps room for a late port's cargo that's still to come" {
  cargo = queue_of([(1, 2), (1, 2), (5, 2), (4, 2)])
  expect bill_for(stow(Loading(4, 2, cargo))).total() == 0
}

test "the bosun pays for a lift that can't be avoided" {
  expect bill_for(stow(Loading(4, 2, queue_of([(1, 4), (2, 4)])))).total() == 100
}

test "the search remembers a later port's container under an earlier one's" {
  cargo = queue_of([(2, 4), (1, 4), (5, 4)])
  expect best_plan(Loading(4, 3, cargo)).cost == 200
}

test "a plan loads without a bad drop, and costs what the search said" (boxes: [(Port, Length)]) {
  count = min(boxes.size, 10)
  cargo = List.filled_by(count, id => Container { id, port: boxes[id].0, length: boxes[id].1 })
  stowed = stow(Loading(5, 3, cargo))
  expect stowed.is_finished() and stowed.bad_drops == 0
  expect bill_for(stowed).total() == best_plan(Loading(5, 3, cargo)).cost
}
