import test_tabs { BrowserTab, css, wait }
import ./player {
  aboard, aim_at, amount, choose, costly_stow, drop_at, expect_reload_changes_nothing, fees, finish,
  game_shown, number, on_crane, open_game, position, question, records, screens, status, total,
  voyage_name, warnings,
}

with test_tabs

const ask = "Ask the bosun, $25"
const undo = "Undo, $50"

// The column and the tier of the bosun's mark. Cells are 60 by 44.
fn mark(tab: BrowserTab) -> (Int, Int)? {
  if tab.count(css(".bosuns-mark")) == 0 { return none }
  (x, y) = position(tab, css(".bosuns-mark"))
  left = x + number(tab, css(".bosuns-mark rect"), "x")
  ((left / 60.0).floor().to_int_clamped(), (-y / 44.0).floor().to_int_clamped())
}

fn figure(tab: BrowserTab) -> Text { tab.texts(css(".figure")).join("") }

fn follow_the_mark(tab: BrowserTab) {
  (column, _) = mark(tab) else panic("he has been asked")
  drop_at(tab, [column])
}

fn expect_asks_before_giving_up(tab: BrowserTab) {
  tab.press("r")
  expect tab.is_visible(question)
}

test "an undo brings back those ashore, and takes the drop's fees off the bill" {
  tab = open_game()
  drop_at(tab, [3, 1, 1, 3, 5, 1])
  expect tab.count(css(".ashore li")) == 2 and fees(tab) == "$900"

  tab.click(undo)
  for _ in 0..2 {
    expect aboard(tab) == 5 and tab.count(css(".ashore")) == 0 and fees(tab) == "$50"
    expect on_crane(tab) == "1 cell for port 3"
      and tab.texts(css(".queue li")) == ["2", "1", "5", "2"]
    expect tab.texts(css(".queue .length-2")) == ["2", "1", "2"]
    expect status(tab) == "Undone for $50: the 3 is back on the crane, with 2 fewer ashore."
    expect_reload_changes_nothing(tab)
  }
}

test "undos go back to an empty hold, across a reload, and leave the game under way" {
  tab = open_game()
  drop_at(tab, [0, 0, 1])
  tab.press("u")
  expect aboard(tab) == 1 and on_crane(tab) == "2 cells for port 4" and fees(tab) == "$100"

  tab.reload()
  for _ in 0..2 {
    tab.press("u")
    expect aboard(tab) == 0 and on_crane(tab) == "1 cell for port 5" and fees(tab) == "$150"
    expect tab.is_disabled(undo)
  }

  expect_reload_changes_nothing(tab)
  expect_asks_before_giving_up(tab)
}

test "a loaded ship can be undone until she sails, and each full load counts for the logbook" {
  tab = open_game()
  drop_at(tab, costly_stow)
  tab.press("b")
  expect fees(tab) == "$300" and tab.is_disabled(ask) and mark(tab) is none
  for due in ["$350", "$200"] {
    tab.press("u")
    expect fees(tab) == due and tab.is_focused("Drop")
  }

  expect records(tab).0[0] == "Best $300"
  drop_at(tab, [5, 0])
  expect tab.is_visible("Set sail") and fees(tab) == "$200"
  tab.press("u")
  drop_at(tab, [0])
  tab.click("Set sail")
  tab.press("u")
  expect tab.count(undo) == 0

  tab.click("Skip to the bill")
  expect tab.texts(css("tbody tr"))[0] == "Lifts at Redcliff 1 $100"
  expect tab.texts(css("tbody tr"))[5..] == ["Undos 3 $150"]
  expect total(tab) == "$250" and fees(tab) == "$250"
  expect tab.name_of(css("dialog .stars")) == "2 of 3 stars"
  tab.press("escape")
  expect records(tab).0[0] == "Best $200"
}

test "a ship that a reload brings back from sea can be undone" {
  tab = open_game()
  drop_at(tab, costly_stow)
  tab.click("Set sail")
  wait(5s)
  tab.reload()
  tab.click(undo)
  expect aboard(tab) == 9 and fees(tab) == "$350"
}

test "the crane sweeps on from where it was at an undo" {
  tab = open_game()
  drop_at(tab, [0])
  before = position(tab, css(".trolley"))
  tab.press("u")
  expect aboard(tab) == 0 and position(tab, css(".trolley")) == before
  wait(500ms)
  expect position(tab, css(".trolley")) != before
}

test "a double click on Undo is two presses" {
  tab = open_game()
  drop_at(tab, costly_stow)
  tab.double_click(undo)
  wait(2s)
  expect aboard(tab) == 8 and fees(tab) == "$200"
}

test "asking with an empty hold gives par plus the fee, once, and puts the game under way" {
  tab = open_game()
  choose(tab, "Gale Warning")
  tab.click(ask)
  (shown, place) = (game_shown(tab), mark(tab))
  expect fees(tab) == "$25" and figure(tab) == "$325" and tab.texts(css(".par")) == ["$300"]
  expect status(tab) == "The bosun has marked a place, for $25. His figure is $325."

  tab.press("b")
  expect game_shown(tab) == shown and tab.is_disabled(ask)
  tab.reload()
  expect game_shown(tab) == shown and voyage_name(tab) == "Gale Warning"
  expect place is not none and mark(tab) == place
  expect_asks_before_giving_up(tab)
}

test "the bosun sees what the marker can't, and his mark lasts until a stow or an undo" {
  set_time_limit(120s)
  tab = open_game()
  choose(tab, "Building Bridges")
  drop_at(tab, [0, 3, 3, 5, 1, 5, 0, 4, 7])
  expect fees(tab) == "$0" and on_crane(tab) == "3 cells for port 1"
  for column in [1, 4] {
    aim_at(tab, column)
    expect tab.count(css(".label")) == 0
  }

  tab.press("b")
  expect mark(tab) == (4, 3) and figure(tab) == "$25"
  drop_at(tab, [0])
  expect mark(tab) == (4, 3) and fees(tab) == "$75" and figure(tab) == "$75"
  expect tab.texts(css("[aria-live] > p"))
    == ["The mark is at columns 5 to 7 from the left, tier 4. Bosun's figure $75"]

  drop_at(tab, [4])
  expect mark(tab) is none and figure(tab) == ""
  tab.press("u")
  tab.press("b")
  expect mark(tab) == (4, 3) and fees(tab) == "$150" and figure(tab) == "$150"

  finish(tab, [4, 2, 2])
  expect tab.texts(css("tbody tr"))[5..] == ["Bad drops 1 $50", "Advice 2 $50", "Undos 1 $50"]
  expect total(tab) == "$150"
}

test "the mark goes if its container is stowed elsewhere, or at an undo" {
  tab = open_game()
  tab.press("b")
  (column, _) = mark(tab) else panic("he has been asked")
  expect tab.texts(css("[aria-live] > p"))
    == ["The mark is at column {column + 1} from the left, tier 1. Bosun's figure $25"]
  drop_at(tab, [(column + 1) % 6])
  expect mark(tab) is none and figure(tab) == ""

  tab.press("b")
  expect mark(tab) is not none
  tab.press("u")
  expect mark(tab) is none and figure(tab) == "" and fees(tab) == "$100"
}

test "a player who always asks and follows pays for nothing but the advice" {
  set_time_limit(120s)
  tab = open_game()
  for times in 1..=10 {
    tab.press("b")
    expect figure(tab) == "${25 * times}"
    follow_the_mark(tab)
  }

  finish(tab, [])
  expect tab.texts(css("tbody tr"))[5..] == ["Advice 10 $250"]
  expect total(tab) == "$250"
  expect tab.name_of(css("dialog .stars")) == "2 of 3 stars"
}

test "the bosun keeps his word on Gale Warning, with a reload after every drop" {
  set_time_limit(240s)
  tab = open_game()
  choose(tab, "Gale Warning")
  var last = 300
  for _ in 0..24 {
    tab.press("b")
    expect amount(figure(tab)) <= last + 25
    last = amount(figure(tab))
    follow_the_mark(tab)
    tab.reload()
  }

  expect tab.is_visible("Set sail") and amount(fees(tab)) == last and last <= 900
}

test "a game that was saved before there were helps can be undone, but not in a fall" {
  tab = open_game()
  tab.store(:local, "game", `{"booking":{"route":"maiden"},"drops":[0,0,1,3,1,0,4,3],"stamp":"x"}`)
  tab.reload()
  expect aboard(tab) == 7 and fees(tab) == "$150"
  tab.press("u")
  expect aboard(tab) == 6 and on_crane(tab) == "2 cells for port 2" and fees(tab) == "$100"

  aim_at(tab, 0)
  for key in ["space", "u", "b"] { tab.press(key) }
  expect tab.is_disabled(ask) and tab.is_disabled(undo)
  wait(1s)
  expect aboard(tab) == 7 and mark(tab) is none and fees(tab) == "$100"
}

// Neither key does anything now, and neither button can be pressed.
fn expect_no_help(tab: BrowserTab) {
  before = (game_shown(tab), tab.stored(:local, "game"))
  tab.press("b")
  tab.press("u")
  expect (game_shown(tab), tab.stored(:local, "game")) == before
  expect tab.count(css(".helps button:enabled")) == 0
}

test "neither help acts while a bad drop returns, in a dialog, at sea or in the bosun's stow" {
  set_time_limit(120s)
  tab = open_game()
  drop_at(tab, [0, 0])
  expect fees(tab) == "$50"
  expect_no_help(tab)
  wait(2s)
  for key in ["?", "v", "r"] {
    expect tab.count(css(".helps button:enabled")) == 2
    tab.press(key)
    expect_no_help(tab)
    tab.press("escape")
  }

  tab.press("b")
  drop_at(tab, costly_stow[1..])
  tab.click("Set sail")
  expect_no_help(tab)
  tab.click("Skip to the bill")
  expect_no_help(tab)
  tab.press("escape")
  expect_no_help(tab)

  // The player's advice isn't on the bosun's bill, or on the next game's.
  tab.press("space")
  tab.click("Bosun's stow")
  expect_no_help(tab)
  expect fees(tab) == "$0"
  tab.press("r")
  expect fees(tab) == "$0" and tab.is_disabled(undo) and not tab.is_disabled(ask)
}

test "however a help's button is pressed, nothing drops, and Space drops afterwards" {
  set_time_limit(120s)
  tab = open_game()
  drop_at(tab, [0, 1])
  (button, left, due) = each((ask, 2, "$25"), (undo, 1, "$50"))
  match each("click", "tap", "space", "enter") {
    "click" => tab.click(button)
    "tap" => tab.tap(button)
    key => tab.press_in(button, key)
  }

  wait(1s)
  expect aboard(tab) == left and fees(tab) == due and tab.is_focused("Drop")
  drop_at(tab, [4])
  expect aboard(tab) == left + 1 and fees(tab) == due
}

test "a click on a help that's disabled leaves the focus on the main button" {
  set_time_limit(120s)
  tab = open_game()
  (row, button) = (tab.bounding_box(css(".helps")), tab.bounding_box(undo))
  tab.point_at(css(".helps"), button.x - row.x + 20.0, 20.0)
  tab.pointer_down()
  tab.pointer_up()
  wait(1s)
  expect tab.is_focused("Drop") and aboard(tab) == 0 and fees(tab) == "$0"
}

test "a key that's held buys one help, and drops nothing" {
  tab = open_game()
  drop_at(tab, [0, 1])
  key = each("u", "space", "enter")
  if key != "u" { tab.focus(undo) }
  tab.key_down(key)
  for _ in 0..2 {
    wait(1s)
    tab.key_repeat(key)
  }

  tab.key_up(key)
  wait(1s)
  expect aboard(tab) == 1 and fees(tab) == "$50"
}

test "B that's held past a stow doesn't ask again" {
  tab = open_game()
  tab.key_down("b")
  follow_the_mark(tab)
  tab.key_repeat("b")
  expect fees(tab) == "$25" and mark(tab) is none
}

test "a double click that closes a dialog buys no help that was behind it" {
  set_time_limit(120s)
  tab = open_game()
  drop_at(tab, [0])
  button = tab.bounding_box(each(ask, undo))
  tab.press("r")
  wait(1s)
  box = tab.bounding_box(css("dialog"))
  tab.point_at(css("dialog"), button.x - box.x + 20.0, button.y - box.y + 20.0)
  tab.double_click(css("dialog"))
  wait(1s)
  expect tab.count(css("dialog")) == 0 and fees(tab) == "$0"
}

test "helps go on if the browser can't save, and the next save has them" {
  tab = open_game()
  tab.set_storage_full(true)
  tab.press("b")
  expect fees(tab) == "$25" and warnings(tab).size == 1
  drop_at(tab, [0])
  tab.set_storage_full(false)
  tab.press("u")
  expect_reload_changes_nothing(tab)
  expect fees(tab) == "$75"
}

test "of two tabs, the one that had help last is the one that's saved" {
  (first, second) = (open_game(), open_game())
  drop_at(first, [0])
  drop_at(second, [0, 1])
  first.press(each("b", "u"))
  expect aboard(second) == 2 and fees(second) == "$0"
  expect game_shown(open_game()) == game_shown(first)
}

test "the three buttons and the figure fit any screen, clear of the hold" {
  set_time_limit(120s)
  tab = open_game()
  choose(tab, each("Gale Warning", "Night Shift"))
  tab.press("b")
  for (width, height) in screens {
    tab.resize(width, height)
    boxes = tab.bounding_boxes(css(".backdrop, .advice p, .buttons button"))
    expect boxes.size == 5 and not tab.overflows_horizontally(css("html, .buttons button"))
    for at, box in boxes {
      expect box.x >= 0.0 and box.x + box.width <= F64(width) and box.y + box.height <= F64(height)
      expect boxes[..at].all(other => not other.overlaps(box))
    }
  }
}

test "How to play explains both helps, with their keys and prices" {
  tab = open_game()
  tab.press("?")
  expect tab.texts(css(".thoughts strong")) == ["Ask the bosun (B), $25", "Undo (U), $50"]
  expect tab.has_text(css(".settings"), "Ask the bosun") and tab.has_text(css(".settings"), "Undo")
}
