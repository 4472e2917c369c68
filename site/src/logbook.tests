import time

fn date(day: Int) -> time.Date { time.Date.of(2027, 3, day) else panic("that date exists") }

test "each day's cargo has a record of its own, and a surprise has none" {
  var logbook = Logbook {}
  best = Best { total: 150, stars: 2 }
  logbook.enter(Booking.daily(date(1)).record_key() else panic("a day has a key"), best)

  expect logbook.best_for(:daily(date(1))) == best
  expect logbook.best_for(:daily(date(2))) is none
  expect logbook.best_for(:surprise(date(1).day_number())) is none
  expect Route.all.all(route => logbook.best_for(:route(route)) is none)
}

test "the next route to sail is the first that has no record, until they all have one" {
  var logbook = Logbook {}
  best = Best { total: 0, stars: 3 }
  for key in ["maiden", "breeze"] { logbook.enter(key, best) }
  expect logbook.first_unsailed() == some(:bridges)

  for route in Route.all { logbook.enter(route.name, best) }
  expect logbook.first_unsailed() is none
}

test "one wrong byte, or a cut, costs no record but the one that it's in" {
  members = [`"maiden":{"total":0,"stars":3}`, `"2027-03-01":{"total":1250,"stars":1}`]
  text = `{"best":{` + members.join(",") + "}}"
  whole = json.decode<Logbook>(text)
  for at in 0..text.size {
    for wrong in ["", "x", `"`, `{`, `}`, ":", ",", `\`, "é"] {
      for rest in [text[at + 1..], ""] {
        damaged = text[..at] + wrong + rest
        found = readable_records(damaged)
        for i, key in ["maiden", "2027-03-01"] {
          if damaged.contains(members[i]) { expect found.best.get(key) == whole.best.get(key) }
        }
      }
    }
  }
}

test "a record whose name is damaged isn't kept under another" {
  expect readable_records(`{"best":{maiden":{"total":0,"stars":3}}}`) == Logbook {}
}

test "a record is found among braces of any depth, without delay" {
  text = `"a":{`.repeat(200_000) + `"maiden":{"total":0,"stars":3}` + `}`.repeat(200_000)
  expect readable_records(text).best.keys() == ["maiden"]
}
