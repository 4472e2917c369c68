import ./cargo { Length }
import ./sketches { container, queue_of, sketch }

test "containers are loaded in the order that they arrive" {
  var loading = Loading(4, 2, queue_of([(3, 2), (1, 1)]))
  expect loading.release_at(1)?.fit == some(:firm) and not loading.is_finished()
  expect loading.release_at(2)?.fit == some(:firm) and loading.is_finished()
  expect sketch(loading.hold) == ["..1.", ".33."]
  expect loading.release(Pose { trolley: 0, swing: 0, velocity: 0 }) is none
}

test "a bad drop is counted, and the same container is tried again" {
  var loading = Loading(4, 2, queue_of([(3, 1), (1, 2)]))
  _ = loading.release_at(0)
  expect loading.release_at(0)?.fit == some(:unsupported)
  expect loading.bad_drops == 1 and loading.waiting == [container(1, 2, id: 1)]
  expect loading.release_at(1)?.fit == some(:firm) and loading.bad_drops == 1
}

test "no drop is made at a column where the container would stick out of the hold" {
  var loading = Loading(4, 2, queue_of([(3, 2)]))
  before = copy loading
  expect loading.preview_at(3) is none and loading.release_at(3) is none and loading == before
  expect loading.preview_at(2)?.box.column == 2
}

test "containers that have no place are left ashore, and loading goes on" {
  var loading = Loading(4, 1, queue_of([(1, 1), (2, 3), (3, 4), (4, 2)]))
  _ = loading.release_at(1)
  expect loading.left_ashore == [container(2, 3, id: 1), container(3, 4, id: 2)]
  expect loading.waiting == [container(4, 2, id: 3)]
}

test "every container is aboard, waiting or ashore, just once" (drops: [(Length, Pose)]) {
  cargo = List.filled_by(drops.size, id => container(1, drops[id].0, id: id))
  var loading = Loading(5, 3, cargo)
  for (_, pose) in drops {
    _ = loading.release(pose)
    all = loading.hold.stowed.map(box => box.container) + loading.waiting + loading.left_ashore
    expect all.sorted_by(it => it.id) == cargo
  }
}
