// The voyages that there are to choose from, and their cargo.
import random
import time
import ./cargo { Container, Length, Port }
import ./crane { Motion }
import ./hold { Columns, Tiers }
import ./loading { Loading }

pub type Sky = morning | noon | sunset | night | gale

// Which voyage this is. It's all that it takes to draw up its charter again.
pub type Booking = route(Route) | daily(time.Date) | surprise(seed: Int)

// A Surprise Cargo is drawn from a number below this.
pub const surprise_seeds = 1_000_000_000

pub fn Booking.is_offered(self) -> Bool {
  if self is :surprise(seed) { 0 <= seed < surprise_seeds } else { true }
}

// The name under which its best bill is saved. It's none for a surprise, which keeps no best.
pub fn Booking.record_key(self) -> Text? {
  match self {
    :route(route) => route.name
    :daily(date) => "{date}"
    :surprise(_) => none
  }
}

// The route that comes after this voyage. It's none after the last, or if this isn't a route.
pub fn Booking.next_route(self) -> Route? {
  if self is :route(route) { Route.all.get(Int(route) + 1) } else { none }
}

// A link or Start over names one surprise, by the number that it was drawn from.
pub fn Booking.is_same_even_if_surprise(self, other: Booking) -> Bool { self == other }

// In the list of voyages, a surprise is always another one, even if its number has come up again.
pub fn Booking.is_same_unless_surprise(self, other: Booking) -> Bool {
  self == other and self is not :surprise(_)
}

pub fn Booking.charter(self) -> Charter {
  claim result.booking == self

  match self {
    :route(route) => route.charter()
    :daily(date) => daily(date)
    :surprise(seed) => surprise(seed)
  }
}

pub data Charter {
  booking: Booking,
  title: Text,
  columns: Columns,
  tiers: Tiers,
  // How many containers there are of each length, from one cell to four.
  counts: [Int; 4],
  sky: Sky,
  seed: Int,
}

// Shares the containers evenly among the ports, and then shuffles them.
pub fn Charter.cargo(self) -> List<Container> {
  claim result.all_distinct(container => container.id)

  var lengths = List<Length>()
  for at, count in @counts { lengths.grow_by(count, at + 1) }
  var ports = List.filled_by(lengths.size, at => Port.all[at % Port.all.size])

  var rng = random.new(@seed)
  rng.shuffle(edit lengths)
  rng.shuffle(edit ports)
  List.filled_by(lengths.size, id => Container { id, port: ports[id], length: lengths[id] })
}

pub fn Charter.start_loading(self) -> Loading { Loading(@columns, @tiers, @cargo()) }

// These get harder in order. Their seeds were picked so that looking ahead pays.
pub table Route | title: Str | columns: Columns | tiers: Tiers | counts: [Int; 4] | sky: Sky
    | seed: Int {
  maiden      | "Maiden Voyage"    | 6  | 4 | [6, 4, 0, 0] | :morning | 7
  bridges     | "Building Bridges" | 8  | 4 | [5, 5, 2, 0] | :noon    | 11
  breeze      | "Evening Breeze"   | 8  | 5 | [6, 6, 3, 0] | :sunset  | 1
  long_haul   | "The Long Haul"    | 10 | 5 | [6, 6, 4, 1] | :noon    | 10
  night_shift | "Night Shift"      | 7  | 6 | [8, 7, 3, 0] | :night   | 2
  gale        | "Gale Warning"     | 12 | 5 | [8, 8, 5, 3] | :gale    | 5
}

// If a sweep lasted a whole number of swings, the container would always rush past the same
// columns. These were picked so that each column gets its turn, which a test checks.
table motion_under(sky: Sky) -> Motion {
  :morning => Motion { speed: 1.3, reach: 0.35, period: 2.8 }
  :noon    => Motion { speed: 1.6, reach: 0.5, period: 3.15 }
  :sunset  => Motion { speed: 1.6, reach: 0.75, period: 2.5 }
  :night   => Motion { speed: 2.0, reach: 0.8, period: 2.7 }
  :gale    => Motion { speed: 2.0, reach: 1.05, period: 2.0 }
}

pub fn Charter.motion(self) -> Motion { motion_under(@sky) }

pub fn Route.charter(self) -> Charter {
  Charter {
    booking: :route(self),
    title: @title,
    columns: @columns,
    tiers: @tiers,
    counts: @counts,
    sky: @sky,
    seed: @seed,
  }
}

pub fn surprise(seed: Int) -> Charter { drawn_from(seed, :surprise(seed), "Surprise Cargo") }

// Everyone gets the same cargo on the same date.
pub fn daily(date: time.Date) -> Charter {
  drawn_from(date.day_number(), :daily(date), "Cargo of {date}")
}

// Every voyage that isn't a route has this ship, and its seed picks the sky and the cargo.
fn drawn_from(seed: Int, booking: Booking, title: Str) -> Charter {
  skies = [Sky.noon, Sky.sunset, Sky.night]
  Charter {
    booking,
    title,
    columns: 10,
    tiers: 5,
    counts: [7, 7, 3, 1],
    sky: skies[seed.floor_mod(skies.size)],
    seed,
  }
}
