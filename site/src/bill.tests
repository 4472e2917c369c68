import ./sketches { queue_of }

test "the bill adds up lifts, bad drops and cargo left ashore" {
  cargo = queue_of([(1, 1), (2, 1), (3, 1), (4, 2), (5, 4)])
  var loading = Loading(4, 3, cargo)

  // The first three make a tower, and the fourth is dropped on it before it goes on the floor.
  for column in [0, 0, 0, 0, 1] { _ = loading.release_at(column) }

  expect bill_for(loading) == Bill { lifts: 3, bad_drops: 1, left_ashore: 1 }
  expect bill_for(loading).total() == 750
}

expect dollars(0) == "$0"
expect dollars(1250) == "$1,250"
