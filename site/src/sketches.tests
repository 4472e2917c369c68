// Helpers that let a test build a hold and read it as a picture.
import ./cargo { Container, Length, Port }
import ./hold { Hold, Stowed }

pub fn container(port_number: Int, length: Length, id: Int = 0) -> Container {
  Container { id, port: Port.all[port_number - 1], length }
}

// A queue with each (port, length) in turn. Ids count from 0.
pub fn queue_of(boxes: [(Int, Length)]) -> List<Container> {
  List.filled_by(boxes.size, id => container(boxes[id].0, boxes[id].1, id: id))
}

// A hold of 6 by 4 cells, loaded with each (port, length, column) in turn. Ids count from 0.
pub fn hold_with(drops: [(Int, Length, Int)]) -> Hold {
  var hold = Hold(6, 4)
  for id, (port, length, column) in drops {
    expect hold.load(container(port, length, id: id), column) == :firm
  }

  hold
}

// The tiers that are in use, from the top down. A cell is its container's port number, or a dot.
pub fn sketch(hold: Hold) -> List<Text> {
  var rows = List<Text>()
  for tier in reverse 0..hold.tiers {
    var row = ""
    for column in 0..hold.columns {
      found = hold.stowed.first_where(box => box.fills(column, tier))
      row.add(if found is some(box) { "{box.container.port.number()}" } else { "." })
    }

    if row != ".".repeat(hold.columns) { rows.push(row) }
  }

  rows
}
