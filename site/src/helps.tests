import test_tabs { BrowserTab, css, role, wait }
import ./player {
  aim_at, costly_stow, drop_at, expect_reload_changes_nothing, fees, finish, game_shown, number,
  open_game, position, records, status, warnings,
}

with test_tabs

const undo = "Undo, $50"

fn aboard(tab: BrowserTab) -> Int { tab.count(css(".stowed")) }

// The port and the length of the container on the crane.
fn on_crane(tab: BrowserTab) -> (Text, Int) {
  cells = (number(tab, css(".carried .side"), "width") / 60.0).round().to_int_clamped()
  (tab.texts(css(".carried")).join(""), cells)
}

fn expect_asks_before_giving_up(tab: BrowserTab) {
  tab.press("r")
  expect tab.is_visible(role(:dialog, "Give up this game?"))
}

test "an undo brings back those ashore, and takes the drop's fees off the bill" {
  tab = open_game()
  drop_at(tab, [3, 1, 1, 3, 5, 1])
  expect tab.count(css(".ashore li")) == 2 and fees(tab) == "$900"

  tab.click(undo)
  for _ in 0..2 {
    expect aboard(tab) == 5 and tab.count(css(".ashore")) == 0 and fees(tab) == "$50"
    expect on_crane(tab) == ("3", 1) and tab.texts(css(".queue li")) == ["2", "1", "5", "2"]
    expect tab.texts(css(".queue .length-2")) == ["2", "1", "2"]
    expect status(tab) == "Undone for $50: the 3 is back on the crane, with 2 fewer ashore."
    expect_reload_changes_nothing(tab)
  }
}

test "undos go back to an empty hold, across a reload, and leave the game under way" {
  tab = open_game()
  drop_at(tab, [0, 0, 1])
  tab.press("u")
  expect aboard(tab) == 1 and on_crane(tab) == ("4", 2) and fees(tab) == "$100"

  tab.reload()
  for _ in 0..2 {
    tab.press("u")
    expect aboard(tab) == 0 and on_crane(tab) == ("5", 1) and fees(tab) == "$150"
    expect tab.is_disabled(undo)
  }

  expect_reload_changes_nothing(tab)
  expect_asks_before_giving_up(tab)
}

test "a loaded ship can be undone until she sails, and each full load counts for the logbook" {
  tab = open_game()
  drop_at(tab, costly_stow)
  expect fees(tab) == "$300"
  for due in ["$350", "$200"] {
    tab.press("u")
    expect fees(tab) == due and tab.is_focused("Drop")
  }

  expect records(tab).0[0] == "Best $300"
  drop_at(tab, [5, 0])
  expect tab.is_visible("Set sail") and fees(tab) == "$200"
  tab.press("u")
  drop_at(tab, [0])
  tab.click("Set sail")
  tab.press("u")
  expect tab.count(undo) == 0

  tab.click("Skip to the bill")
  expect tab.texts(css("tbody tr"))[0] == "Lifts at Redcliff 1 $100"
  expect tab.texts(css("tbody tr"))[5..] == ["Undos 3 $150"]
  expect tab.texts(css(".total span")) == ["Total", "$250"] and fees(tab) == "$250"
  expect tab.name_of(css("dialog .stars")) == "2 of 3 stars"
  tab.press("escape")
  expect records(tab).0[0] == "Best $200"
}

test "a ship that a reload brings back from sea can be undone" {
  tab = open_game()
  drop_at(tab, costly_stow)
  tab.click("Set sail")
  wait(5s)
  tab.reload()
  tab.click(undo)
  expect aboard(tab) == 9 and fees(tab) == "$350"
}

test "the crane sweeps on from where it was at an undo" {
  tab = open_game()
  drop_at(tab, [0])
  before = position(tab, css(".trolley"))
  tab.press("u")
  expect aboard(tab) == 0 and position(tab, css(".trolley")) == before
  wait(500ms)
  expect position(tab, css(".trolley")) != before
}

test "a double click on Undo is two presses" {
  tab = open_game()
  drop_at(tab, costly_stow)
  tab.double_click(undo)
  wait(2s)
  expect aboard(tab) == 8 and fees(tab) == "$200"
}
