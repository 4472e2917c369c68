import random
import test_tabs { BrowserTab, css, wait }
import ./charters { Route }
import ./player { aim_at, amount, cell_of, choose, drop_at, fees, game_shown, open_game }

with test_tabs

test "a reload keeps the hold, the queue and the fees, and the game can be finished" {
  tab = open_game()

  // The second drop is a bad one.
  drop_at(tab, [0, 0, 1, 3, 1, 0, 4, 3])
  tab.reload()
  expect tab.count(css(".stowed")) == 7 and fees(tab) == "$150"
  expect List.filled_by(7, id => cell_of(tab, id))
    == [(0, 0), (1, 0), (3, 0), (1, 1), (0, 1), (4, 0), (3, 1)]
  expect tab.texts(css(".carried")) == ["1"]
  expect tab.attribute(css(".carried .side"), "width") == "118"
  expect tab.texts(css(".queue li")) == ["5", "2"] and tab.texts(css(".queue .length-2")) == ["2"]

  drop_at(tab, [3, 3, 0])
  tab.click("Set sail")
  tab.click("Skip to the bill")
  expect tab.texts(css(".total span")) == ["Total", "$350"]
}

test "a bad drop that's falling at a reload is charged" {
  tab = open_game()
  drop_at(tab, [0])
  aim_at(tab, 0)
  tab.press("space")
  expect fees(tab) == "$0"
  tab.reload()
  expect tab.count(css(".stowed")) == 1 and fees(tab) == "$50"
  expect tab.texts(css(".carried")) == ["4"]
  expect tab.attribute(css(".carried .side"), "width") == "118"
}

fn expect_reload_changes_nothing(tab: BrowserTab) {
  before = game_shown(tab)
  tab.reload()
  expect game_shown(tab) == before
}

// Lets go at some moment, and reloads before or after it lands. It has to do what its marker said.
fn drop_and_reload(tab: BrowserTab, edit rng: random.Rng) {
  wait(100ms * rng.below(60))
  label = tab.texts(css(".label"))
  is_bad = label == ["No support"] or label == ["Too high"]
  due = amount(fees(tab)) + (if is_bad { 50 } else { label.sum(text => amount(text)) })
  aboard = tab.count(css(".stowed")) + (if is_bad { 0 } else { 1 })
  place = if is_bad { none } else { tab.attribute(css(".ghost[transform]"), "transform") }

  tab.press("space")
  if rng.below(2) == 0 { tab.reload() } else { wait(1s) }
  expect amount(fees(tab)) == due and tab.count(css(".stowed")) == aboard
  if place is some(spot) { expect tab.count(css(".stowed[transform='{spot}']")) == 1 }
  expect_reload_changes_nothing(tab)
}

test "a reload changes nothing, after any drop of a game or in the middle of one" {
  set_time_limit(120s)
  tab = open_game()
  var rng = random.new(each(0..3))
  while tab.count(css(".carried")) == 1 { drop_and_reload(tab, edit rng) }
}

test "a reload changes nothing, on any voyage" {
  set_time_limit(120s)
  tab = open_game()
  name = each(Route.all.map(route => "{route.title}") + ["Today's Cargo", "Surprise Cargo"])
  choose(tab, name)
  var rng = random.new(name.size)
  for _ in 0..3 { drop_and_reload(tab, edit rng) }
}
