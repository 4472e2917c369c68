// The yard on the quay, beyond the ship's bow. It has a rack for the containers that are lifted
// aside, and lorries stop under that for the deliveries.
import ./cargo { Container }
import ./layout { Spot, cell_height, quay_y, width_of }

// The yard is further off than the ship, so containers are drawn smaller there.
pub const yard_scale = 0.6
const shelf_cells = 5
pub const rack_width = width_of(shelf_cells) * yard_scale
pub const shelf_height = cell_height * yard_scale + 4.0
pub const rack_floor = quay_y - 62.0

pub data Parked { container: Container, spot: Spot }

pub fn yard_x(columns: Int) -> F64 { width_of(columns) + 236.0 }

pub fn lorry_spot(columns: Int) -> Spot {
  Spot { x: yard_x(columns), y: quay_y - 16.0 - cell_height * yard_scale / 2.0, scale: yard_scale }
}

// The place for the next container: beside the last one if it fits, or else on a new shelf.
pub fn shelve(parked: [Parked], container: Container, columns: Int) -> Spot {
  var shelf = 0, used = 0
  for length in parked.map(it => it.container.length) + [container.length] {
    if used + length > shelf_cells { (shelf, used) = (shelf + 1, 0) }
    used += length
  }

  left = yard_x(columns) - rack_width / 2.0
  Spot {
    x: left + (width_of(used) - width_of(container.length) / 2.0) * yard_scale,
    y: rack_floor - F64(shelf) * shelf_height - cell_height * yard_scale / 2.0,
    scale: yard_scale,
  }
}
