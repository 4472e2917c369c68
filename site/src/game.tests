import random
import test_tabs { BrowserTab, css, role, wait }
import ./charters { Route }
import ./player {
  aboard, aim_at, amount, cell_of, choose, costly_stow, drop_at, expect_fresh,
  expect_reload_changes_nothing, fees, finish, game_shown, load_anyhow, on_crane, open_game,
  records, total, voyage_name, warnings,
}

with test_tabs

test "a reload keeps the hold, the queue and the fees, and the game can be finished" {
  tab = open_game()

  // The second drop is a bad one.
  drop_at(tab, [0, 0, 1, 3, 1, 0, 4, 3])
  tab.reload()
  expect aboard(tab) == 7 and fees(tab) == "$150"
  expect List.filled_by(7, id => cell_of(tab, id))
    == [(0, 0), (1, 0), (3, 0), (1, 1), (0, 1), (4, 0), (3, 1)]
  expect on_crane(tab) == "2 cells for port 1"
  expect tab.texts(css(".queue li")) == ["5", "2"] and tab.texts(css(".queue .length-2")) == ["2"]

  drop_at(tab, [3, 3, 0])
  tab.click("Set sail")
  tab.click("Skip to the bill")
  expect total(tab) == "$350"
}

test "a game is read and written in the words that it always was" {
  voyage = each(`{"route":"maiden"}`, `{"daily":"2026-12-25"}`, `{"surprise":12345}`)
  opening = `{"stet_version":2,"booking":` + voyage + `,"moves":[{"drop":0},"undo"`
  tab = open_game()
  tab.store(:local, "game", opening + `],"stamp":"x"}`)
  tab.reload()
  expect aboard(tab) == 0 and fees(tab) == "$50"

  drop_at(tab, [1])
  tab.press("b")
  expect tab.stored(:local, "game")?.starts_with(opening + `,{"drop":1},{"ask":[`) == true
}

test "a bad drop that's falling at a reload is charged" {
  tab = open_game()
  drop_at(tab, [0])
  aim_at(tab, 0)
  tab.press("space")
  expect fees(tab) == "$0"
  tab.reload()
  expect aboard(tab) == 1 and fees(tab) == "$50"
  expect on_crane(tab) == "2 cells for port 4"
}

// Lets go at some moment, and reloads before or after it lands. It has to do what its marker said.
fn drop_and_reload(tab: BrowserTab, edit rng: random.Rng) {
  wait(100ms * rng.below(60))
  label = tab.texts(css(".label"))
  is_bad = label == ["No support"] or label == ["Too high"]
  due = amount(fees(tab)) + (if is_bad { 50 } else { label.sum(text => amount(text)) })
  stowed = aboard(tab) + (if is_bad { 0 } else { 1 })
  place = if is_bad { none } else { tab.attribute(css(".ghost[transform]"), "transform") }

  tab.press("space")
  if rng.below(2) == 0 { tab.reload() } else { wait(1s) }
  expect amount(fees(tab)) == due and aboard(tab) == stowed
  if place is some(spot) { expect tab.count(css(".stowed[transform='{spot}']")) == 1 }
  expect_reload_changes_nothing(tab)
}

test "a reload changes nothing, after any drop of a game or in the middle of one" {
  set_time_limit(120s)
  tab = open_game()
  var rng = random.new(each(0..3))
  while on_crane(tab) is not none { drop_and_reload(tab, edit rng) }
}

test "a reload changes nothing, on any voyage" {
  set_time_limit(120s)
  tab = open_game()
  name = each(Route.all.map(route => "{route.title}") + ["Today's Cargo", "Surprise Cargo"])
  choose(tab, name)
  var rng = random.new(name.size)
  for _ in 0..3 { drop_and_reload(tab, edit rng) }
}

test "a ship that had sailed comes back loaded, until her bill has been shown" {
  tab = open_game()
  drop_at(tab, costly_stow)
  tab.click("Set sail")
  wait(10s)
  tab.reload()
  expect aboard(tab) == 10 and fees(tab) == "$300" and tab.is_visible("Set sail")

  finish(tab, [])
  tab.reload()
  expect_fresh(tab, "Building Bridges", "$0")
  expect records(tab) is (["Best $300", ..], ["2 of 3 stars"])
}

test "a last container that's falling at a reload still earns the record" {
  tab = open_game()
  drop_at(tab, costly_stow[..9])
  aim_at(tab, 0)
  tab.press("space")
  tab.reload()
  expect voyage_name(tab) == "Maiden Voyage" and tab.is_visible("Set sail")
  expect records(tab) is (["Best $300", ..], ["2 of 3 stars"])
}

test "a day's cargo comes back on a later day, and counts for its own date" {
  set_time_limit(120s)
  yesterday = open_game()
  choose(yesterday, "Today's Cargo")
  drop_at(yesterday, [0])
  before = game_shown(yesterday)
  yesterday.close()
  wait(24h)

  tab = open_game()
  expect game_shown(tab) == before and voyage_name(tab) == "Cargo of 2027-03-01"
  load_anyhow(tab)
  expect records(tab).0[6] == "Not sailed yet"
  expect tab.stored(:local, "logbook")?.starts_with(`{"best":{"2027-03-01":`) == true
}

test "the bosun's stow doesn't come back" {
  tab = open_game()
  finish(tab, costly_stow)
  tab.click("Bosun's stow")
  tab.press("space")
  tab.reload()
  expect_fresh(tab, "Building Bridges", "$0")
}

test "a saved game that can't be played on is dropped, and the player is told why just once" {
  tab = open_game()
  tab.store(:local, "logbook", `{"best":{"maiden":{"total":50,"stars":2}}}`)
  (text, reason) = each(
    ("nonsense", "can't be read"),
    ("", "can't be read"),
    (`{"booking":{"route":"atlantis"},"drops":[0],"stamp":""}`, "can't be read"),
    (`{"booking":{"daily":"2027-02-30"},"drops":[0],"stamp":""}`, "can't be read"),
    (`{"booking":{"route":"maiden"},"drops":[-1],"stamp":""}`, "can't be read"),
    (`{"booking":{"route":"maiden"},"drops":[],"stamp":""}`, "doesn't follow the rules"),
    (`{"booking":{"route":"maiden"},"drops":[0,5,1],"stamp":""}`, "doesn't follow the rules"),
    (`{"booking":{"surprise":-1},"drops":[0],"stamp":""}`, "doesn't follow the rules"),
    (`{"booking":{"surprise":1000000000},"drops":[0],"stamp":""}`, "doesn't follow the rules"),
  )
  tab.store(:local, "game", text)
  tab.reload()
  refusal = "Your game couldn't be restored, because what was saved {reason}."
  expect_fresh(tab, "Building Bridges", "$0", told: [refusal])
  expect records(tab) is (["Best $50", "Not sailed yet", ..], ["2 of 3 stars"])

  tab.reload()
  expect_fresh(tab, "Building Bridges", "$0")
}

test "play goes on if the browser can't save, and the next save has the whole game" {
  tab = open_game()
  tab.set_storage_full(true)
  drop_at(tab, [0, 1, 3])
  expect aboard(tab) == 3
  expect warnings(tab) == ["This browser can't save your game, but you can play on."]

  tab.set_storage_full(false)
  drop_at(tab, [1])
  expect_reload_changes_nothing(tab)
}

test "a game that ends while the browser can't save doesn't come back half played" {
  tab = open_game()
  drop_at(tab, costly_stow[..3])
  tab.set_storage_full(true)
  finish(tab, costly_stow[3..])
  expect tab.is_visible("$300 over par")
  tab.reload()
  expect aboard(tab) == 0
}

test "tabs play their own games, and the one that was dropped in last comes back" {
  (first, second) = (open_game(), open_game())
  choose(second, "Night Shift")
  drop_at(first, [0])
  drop_at(second, [0])
  drop_at(first, [1])
  expect voyage_name(second) == "Night Shift" and aboard(second) == 1
  expect voyage_name(first) == "Maiden Voyage" and aboard(first) == 2

  second.reload()
  expect game_shown(second) == game_shown(first)
}

test "a game that ends in one tab leaves another's saved, even one with the same drops" {
  set_time_limit(120s)
  (first, second, idle) = (open_game(), open_game(), open_game())
  drop_at(first, costly_stow)
  drop_at(second, costly_stow)
  finish(first, [])
  idle.press("r")
  expect_reload_changes_nothing(second)
}
