import ./cargo { Length }
import ./sketches { container }

test "the rack's containers stay on it, and never overlap" (lengths: List<Length>) {
  var parked = List<Parked>()
  for length in lengths {
    spot = shelve(parked, container(1, length), 8)
    half = width_of(length) * yard_scale / 2.0
    expect (spot.x - yard_x(8)).abs() + half <= rack_width / 2.0 + 0.001

    for other in parked.filter(it => it.spot.y == spot.y) {
      expect spot.x - half
        >= other.spot.x + width_of(other.container.length) * yard_scale / 2.0 - 0.001
    }

    parked.push(Parked { container: container(1, length), spot })
  }
}
