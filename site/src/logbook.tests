import time
import ./charters { daily, surprise }

fn date(day: Int) -> time.Date { time.Date.of(2027, 3, day) else panic("that date exists") }

test "each day's cargo has a record of its own, and a surprise has none" {
  var logbook = Logbook {}
  best = Best { total: 150, stars: 2 }
  logbook.enter(daily(date(1)).record_key else panic("a day has a key"), best)

  expect logbook.best_for(daily(date(1))) == best
  expect logbook.best_for(daily(date(2))) is none
  expect logbook.best_for(surprise(date(1).day_number())) is none
  expect Route.all.all(route => logbook.best_for(route.charter()) is none)
}

test "the next route to sail is the first that has no record, until they all have one" {
  var logbook = Logbook {}
  best = Best { total: 0, stars: 3 }
  for key in ["maiden", "breeze"] { logbook.enter(key, best) }
  expect logbook.first_unsailed() == some(:bridges)

  for route in Route.all { logbook.enter(route.name, best) }
  expect logbook.first_unsailed() is none
}
