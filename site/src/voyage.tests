import ./cargo { Length }
import ./hold { lowered }
import ./sketches { container, hold_with }

fn lifts_by_port(hold: Hold) -> List<Int> { calls_of(hold).map(call => Int(call.count(:lifted))) }

test "a stack with the first port on top needs no lifts" {
  expect lifts_by_port(hold_with([(5, 2, 0), (3, 2, 0), (3, 1, 0), (1, 1, 0)])) == [0, 0, 0, 0, 0]
}

test "a stack that's upside down is lifted again at every port" {
  hold = hold_with([(1, 1, 0), (2, 1, 0), (3, 1, 0), (5, 1, 0)])
  expect lifts_by_port(hold) == [3, 2, 1, 0, 0]
  expect count_lifts(calls_of(hold)) == 6
  expect [0, 1, 2, 3].map(id => lifts_of(id, calls_of(hold))) == [0, 1, 2, 3]
}

test "a long container over two deliveries for one port is lifted once" {
  expect lifts_by_port(hold_with([(2, 1, 0), (2, 1, 1), (4, 2, 0)])) == [0, 1, 0, 0, 0]
}

test "a long container traps the earlier deliveries under it, and not the later ones" {
  hold = hold_with([(2, 1, 0), (5, 1, 1), (1, 1, 2), (1, 1, 3)])
  trapped = trapped_by(lowered(hold.stowed, container(4, 3), 0), hold)
  expect trapped.map(box => box.container.id) == [2, 0]
}

test "nothing is trapped through a container that will have been delivered" {
  hold = hold_with([(2, 1, 0), (5, 1, 1), (1, 2, 0)])
  trapped = trapped_by(lowered(hold.stowed, container(3, 1), 1), hold)
  expect trapped.map(box => box.container.id) == [2]
}

test "each port that a drop traps cargo for adds one lift" (drops: [(Port, Length, u8)]) {
  var hold = Hold(6, 5)
  for id, (port, length, column) in drops {
    next = container(port.number(), length, id: id)
    box = lowered(hold.stowed, next, Int(column) % (7 - length))
    ports = Set.of(trapped_by(box, hold).map(it => it.container.port))
    before = count_lifts(calls_of(hold))
    if hold.load(next, box.column) == :firm {
      expect count_lifts(calls_of(hold)) == before + ports.size
      expect lifts_of(id, calls_of(hold)) == ports.size
    }
  }
}
