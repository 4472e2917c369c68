import ./cargo { Length }
import ./crane { middle_of }
import ./sketches { container, queue_of, sketch }

fn drop_at(edit loading: Loading, column: Int) -> Fit? {
  next = try loading.waiting.first()
  loading.release(Pose { trolley: middle_of(column, next.length), swing: 0, velocity: 0 })?.fit
}

test "containers are loaded in the order that they arrive" {
  var loading = Loading(4, 2, queue_of([(3, 2), (1, 1)]))
  expect drop_at(edit loading, 1) == some(:firm) and not loading.is_finished()
  expect drop_at(edit loading, 2) == some(:firm) and loading.is_finished()
  expect sketch(loading.hold) == ["..1.", ".33."]
  expect loading.release(Pose { trolley: 0, swing: 0, velocity: 0 }) is none
}

test "a bad drop is counted, and the same container is tried again" {
  var loading = Loading(4, 2, queue_of([(3, 1), (1, 2)]))
  _ = drop_at(edit loading, 0)
  expect drop_at(edit loading, 0) == some(:unsupported)
  expect loading.bad_drops == 1 and loading.waiting == [container(1, 2, id: 1)]
  expect drop_at(edit loading, 1) == some(:firm) and loading.bad_drops == 1
}

test "containers that have no place are left ashore, and loading goes on" {
  var loading = Loading(4, 1, queue_of([(1, 1), (2, 3), (3, 4), (4, 2)]))
  _ = drop_at(edit loading, 1)
  expect loading.left_ashore == [container(2, 3, id: 1), container(3, 4, id: 2)]
  expect loading.waiting == [container(4, 2, id: 3)]
}

test "every container is aboard, waiting or ashore, just once" (drops: [(Length, Pose)]) {
  cargo = List.filled_by(drops.size, id => container(1, drops[id].0, id: id))
  var loading = Loading(5, 3, cargo)
  for (_, pose) in drops {
    _ = loading.release(pose)
    all = loading.hold.stowed.map(box => box.container) + loading.waiting + loading.left_ashore
    expect all.sorted_by(it => it.id) == cargo
  }
}
