import test_tabs { css, open_tab, wait }
import ./player {
  aboard, aim_at, choose, clean_stow, costly_stow, drop_at, expect_fresh, fees, finish, give_up,
  load_anyhow, open_game, par_stow, position, records, voyage_name,
}

with test_tabs

test "the best bill is kept, and a worse one doesn't replace it" {
  set_time_limit(120s)
  tab = open_game()
  expect records(tab).0[0] == "Not sailed yet"
  finish(tab, costly_stow)
  tab.click("Try again")
  expect records(tab).0[0] == "Best $300"

  finish(tab, clean_stow)
  expect tab.is_visible("A perfect stow!")
  tab.click("Try again")
  drop_at(tab, costly_stow)
  tab.reload()
  tab.click("Voyages")
  expect tab.texts(css(".record"))[..2] == ["Best $0", "Not sailed yet"]
  expect tab.name_of(css(".record [role=img]")) == "3 of 3 stars"
}

test "the bill leads on to the next route, and so does coming back later" {
  tab = open_game()
  finish(tab, costly_stow)
  tab.click("Next: Building Bridges")
  expect voyage_name(tab) == "Building Bridges" and tab.count(css(".queue li")) == 11
  tab.reload()
  expect voyage_name(tab) == "Building Bridges"
}

test "once every route has a best, the page opens on the first" {
  tab = open_game()
  bests = Route.all.map(route => `"` + route.name + `":{"total":400,"stars":1}`)
  tab.store(:local, "logbook", `{"best":{` + bests.join(",") + "}}")
  tab.reload()
  expect_fresh(tab, "Maiden Voyage", "$0")
  expect records(tab).0[..6].all(record => record == "Best $400")
}

test "choosing a voyage while a container is falling starts it with an empty hold" {
  tab = open_game()
  tab.press("space")
  choose(tab, "Gale Warning")
  tab.click("Give up")
  wait(2s)
  expect aboard(tab) == 0 and tab.count(css(".queue li")) == 23
  expect tab.texts(css(".par")) == ["$300"]
}

test "the crane waits while the list is open" {
  tab = open_game()
  tab.click("Voyages")
  before = position(tab, css(".trolley"))
  tab.press("escape")
  tab.click("Voyages")
  wait(2s)
  expect position(tab, css(".trolley")) == before
}

test "today's cargo is the same in another browser, and a surprise isn't the same twice" {
  (mine, yours) = (open_tab("/"), open_tab("/", browser: "yours"))
  choose(mine, "Today's Cargo")
  choose(yours, "Today's Cargo")
  expect voyage_name(mine) == "Cargo of 2027-03-01"
  expect mine.texts(css(".queue li")) == yours.texts(css(".queue li"))

  choose(mine, "Surprise Cargo")
  first = mine.texts(css(".queue li"))
  choose(mine, "Surprise Cargo")
  expect mine.texts(css(".queue li")) != first
}

test "Space drops after the list has been used, by the mouse or by the keys" {
  tab = open_game()
  tab.click("Voyages")
  tab.click("Close")
  drop_at(tab, [0])
  expect aboard(tab) == 1

  tab.press_in("Voyages", "enter")
  tab.press_in(css(".ticket", showing: "Night Shift"), "space")
  tab.press_in("Give up", "space")
  drop_at(tab, [0])
  expect voyage_name(tab) == "Night Shift" and aboard(tab) == 1
}

test "a record has the whole bill, and the stars that it earned against par" {
  set_time_limit(120s)
  tab = open_game()
  choose(tab, "Evening Breeze")

  // The second drop is a bad one.
  drop_at(tab, [1, 2] + par_stow[1..])
  expect records(tab) is ([_, _, "Best $150", ..], ["2 of 3 stars"])

  give_up(tab)
  drop_at(tab, par_stow)
  expect records(tab) is ([_, _, "Best $100", ..], ["3 of 3 stars"])
}

test "a loading that's given up earns no record" {
  tab = open_game()
  drop_at(tab, costly_stow[..9])
  give_up(tab)
  expect records(tab).0[0] == "Not sailed yet"
}

test "a surprise leaves no record, and its bill leads back to the list" {
  tab = open_game()
  choose(tab, "Surprise Cargo")
  load_anyhow(tab)
  expect tab.stored(:local, "logbook") is none

  finish(tab, [])
  tab.click("Choose a voyage")
  expect tab.texts(css(".record"))[7] == "New every time"
}

test "the day's cargo has a record for that day" {
  tab = open_game()
  choose(tab, "Today's Cargo")
  load_anyhow(tab)
  expect records(tab).0[6] == "Best {fees(tab)}"

  tab.close()
  wait(24h)
  expect records(open_game()).0[6] == "Not sailed yet"
}

test "tabs that finish together keep the best of all their records" {
  set_time_limit(120s)
  (first, second, third) = (open_game(), open_game(), open_game())
  choose(third, "Evening Breeze")
  stows = [(first, clean_stow[..]), (second, costly_stow[..]), (third, par_stow[..])]
  for (tab, columns) in stows { drop_at(tab, columns[..columns.size - 1]) }

  // A dialog stops a tab's clock, so all three containers are falling when they're closed.
  for (tab, columns) in stows {
    aim_at(tab, columns[columns.size - 1])
    tab.press("space")
    tab.click("How to play")
  }

  for (tab, _) in stows { tab.click("Close") }
  wait(2s)
  for (tab, _) in stows {
    expect records(tab).0[..3] == ["Best $0", "Not sailed yet", "Best $100"]
  }
}

test "a double click on a voyage starts it, and drops nothing" {
  tab = open_game()
  tab.click("Voyages")
  tab.double_click(css(".ticket", showing: "Night Shift"))
  wait(2s)
  expect voyage_name(tab) == "Night Shift" and aboard(tab) == 0
}
