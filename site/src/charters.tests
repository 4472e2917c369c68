import ./bill { bill_for }
import ./bosun

fn every_kind() -> List<Charter> {
  Route.all.map(route => route.charter()) + [surprise(0), surprise(1), surprise(2)]
}

test "the cargo has the lengths that were ordered, and something for every port" {
  for charter in every_kind() {
    cargo = charter.cargo()
    for at, count in charter.counts { expect cargo.count(it => it.length == at + 1) == count }
    for port in Port.all { expect cargo.count(it => it.port == port) >= 2 }
  }
}

test "the bosun gets all of every route's cargo aboard" {
  bills = Route.all.map(route => bill_for(bosun.stow(route.charter().start_loading())))
  expect bills.all(bill => bill.left_ashore == 0)
  expect bills.map(bill => bill.total()) == [0, 0, 100, 100, 100, 300]
}

test "a date always has the same cargo, and the next day has another" {
  date = time.Date.of(2027, 3, 1) else panic("that date exists")
  next = date.plus_days(1) else panic("so does the next")
  expect daily(date).cargo() == daily(date).cargo()
  expect daily(date).cargo() != daily(next).cargo()
}

// The longest that each column stays under the crane's aim, in hundredths of a second.
fn best_chances(charter: Charter, length: Length, from: F64, seconds: Int) -> List<Int> {
  var chances = List.filled(charter.columns - length + 1, 0), held = 0, last = 0
  for tick in 0..seconds * 100 {
    pose = charter.motion().pose_at(from + F64(tick) / 100.0, charter.columns)
    column = pose.landing_column(length, charter.columns)
    held = if column == last { held + 1 } else { 1 }
    last = column
    chances[column] = max(chances[column], held)
  }

  chances
}

test "within half a minute, the crane offers every column for a third of a second" {
  for charter in every_kind() {
    for length in 1..=4 {
      for from in [0.0, 45.0, 170.0, 600.0] {
        expect best_chances(charter, length, from, 30).all(chance => chance >= 33)
      }
    }
  }
}

test "the bosun finishes any surprise or daily cargo without a bad drop" (seed: i32) {
  charter = surprise(Int(seed))
  bosuns = bosun.stow(charter.start_loading())
  expect bosuns.is_finished() and bosuns.bad_drops == 0
}

test "a voyage is the same as itself and no other, and in the list a surprise isn't even that" {
  date = time.Date.of(2027, 3, 1) else panic("that date exists")
  next = date.plus_days(1) else panic("so does the next")
  voyages = Route.all.map(route => Booking.route(route)) + [:daily(date), :daily(next)]
  for i, one in voyages {
    for j, other in voyages {
      expect one.is_same_unless_surprise(other) == (i == j)
      expect one.is_same_even_if_surprise(other) == (i == j)
    }

    twin = Booking.surprise(one.charter().seed)
    expect not one.is_same_unless_surprise(twin) and not one.is_same_even_if_surprise(twin)
  }

  seven = Booking.surprise(7)
  expect not seven.is_same_unless_surprise(seven)
  expect seven.is_same_even_if_surprise(seven) and not seven.is_same_even_if_surprise(:surprise(8))
}

test "each route but the last leads to the next, and no other voyage leads to any" (
  booking: Booking,
) {
  expect Route.all.map(route => Booking.route(route).next_route())
    == [some(:bridges), some(:breeze), some(:long_haul), some(:night_shift), some(:gale), none]
  expect booking is :route(_) or booking.next_route() is none
}
