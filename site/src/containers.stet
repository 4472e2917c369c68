// The drawing of a container.
import ./cargo { Container }
import ./layout { Spot, cell_height, width_of }

// The side of the square plate, in a container's middle, that has its number.
pub const plate_size = 28.0

pub view Crate(container: Container, spot: Spot, ...g) {
  <g transform={spot.transform()} ...><Paintwork container={container}/></g>
}

// A container's side, with its middle at the origin.
pub view Paintwork(container: Container) {
  live width = width_of(container.length) - 2.0
  live height = cell_height - 2.0
  live left = -@width / 2.0
  live top = -@height / 2.0

  <g class="paintwork port-{container.port.name}">
    <rect class="side" x={@left} y={@top} width={@width} height={@height} rx="3"/>
    <path class="ribs" d={ribs(@width)}/>
    <path class="shine" d="M {@left + 6.0} {@top + 3.5} h {@width - 12.0}"/>
    for x in [@left, -@left - 6.0] key x.round().to_int_clamped() {
      <path class="castings" d="M {x} {@top} h 6 v 6 h -6 Z M {x} {-@top - 6.0} h 6 v 6 h -6 Z"/>
    }
    <rect
      class="plate"
      x={-plate_size / 2.0}
      y={-plate_size / 2.0}
      width={plate_size}
      height={plate_size}
      rx="6"
    />
    <text y="8">"{container.port.number()}"</text>
  </g>
}

fn ribs(width: F64) -> Text {
  var path = "", x = 20.0
  while x < width / 2.0 - 6.0 {
    path.add("M {x} -13 v 27 M {-x} -13 v 27 ")
    x += 7.5
  }

  path
}
