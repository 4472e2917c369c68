// How a link names a voyage.
import time
import ./charters { Booking, Route }

// The part of the query that has the name.
pub const parameter = "voyage"

const surprise_prefix = "surprise-"

// `page` is the page's whole address, without a query or a fragment.
pub fn link_to(booking: Booking, page: Str) -> Text { "{page}?{parameter}={name_of(booking)}" }

fn name_of(booking: Booking) -> Text {
  match booking {
    :route(route) => route.name
    :daily(date) => "{date}"
    :surprise(seed) => "{surprise_prefix}{seed}"
  }
}

pub fn booking_named(name: Str) -> Booking? {
  // A name never opens any voyage but its own.
  claim if result is some(found) { name_of(found) == name }
  claim if result is some(:surprise(seed)) { 0 <= seed <= 999_999_999 }

  if Route.from_name(name) is some(route) { return :route(route) }
  if time.Date.parse(name) is some(date) { return :daily(date) }
  booking = Booking.surprise(try (try name.strip_prefix(surprise_prefix)).to_int())

  // A number can be spelled in other ways, as with a plus sign.
  if booking.is_offered() and name_of(booking) == name { booking } else { none }
}

// Every route, date and surprise is found again by its name, so no two share one.
pub proof fn a_name_reads_back(booking: Booking) {
  require if booking is :surprise(seed) { 0 <= seed <= 999_999_999 } else { true }
  claim booking_named(name_of(booking)) == booking
}
