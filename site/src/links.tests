fn day(year: Int, month: Int, number: Int) -> Booking {
  :daily(time.Date.of(year, month, number) else panic("that date exists"))
}

test "each kind of voyage has the link that the rules give, and is found by its name" {
  (booking, name) = each(
    (Booking.route(:maiden), "maiden"),
    (Booking.route(:bridges), "bridges"),
    (Booking.route(:breeze), "breeze"),
    (Booking.route(:long_haul), "long_haul"),
    (Booking.route(:night_shift), "night_shift"),
    (Booking.route(:gale), "gale"),
    (day(2026, 12, 25), "2026-12-25"),
    (day(2028, 2, 29), "2028-02-29"),
    (day(1, 1, 1), "0001-01-01"),
    (day(9999, 12, 31), "9999-12-31"),
    (Booking.surprise(0), "surprise-0"),
    (Booking.surprise(12345), "surprise-12345"),
    (Booking.surprise(999_999_999), "surprise-999999999"),
  )
  expect link_to(booking, "https://example.com/port/") == "https://example.com/port/?voyage={name}"
  expect booking_named(name) == booking
}

test "nothing else names a voyage" {
  name = each(
    "",
    "atlantis",
    "Gale",
    "gale ",
    "long-haul",
    "2027-02-30",
    "2027-02-29",
    "2026-1-5",
    "20261225",
    "2026-12-25T00:00",
    "12345",
    "surprise",
    "surprise-",
    "Surprise-1",
    "surprise--1",
    "surprise--0",
    "surprise-+1",
    "surprise-007",
    "surprise-1.0",
    "surprise-1e3",
    "surprise-1000000000",
    "surprise-99999999999999999999",
  )
  expect booking_named(name) is none
}
