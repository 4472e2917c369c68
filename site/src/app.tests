import test_tabs { becomes_true, css, open_tab, role, wait }
import ./player {
  aboard, aim_at, cell_of, choose, costly_stow, drop_at, fees, on_crane, open_game, position,
  screens, total,
}

with test_tabs

test "the first container hangs from a crane that sweeps and swings" {
  tab = open_tab("/")
  expect on_crane(tab) == "1 cell for port 5"
  expect position(tab, css(".trolley")).0.is_near(180.0, 5.0)

  // After a quarter of a swing, the container is 0.35 of a cell ahead of the trolley.
  wait(700ms)
  trolley = position(tab, css(".trolley")).0
  expect trolley.is_near(240.0, 5.0)
  expect position(tab, css(".carried")).0.is_near(trolley + 21.0, 0.5)
}

test "Space drops the container, and its swing carries it on into the next column" {
  tab = open_tab("/")

  // It's over column 3, and moving right at about 2 cells a second.
  wait(300ms)
  expect 180.0 < position(tab, css(".carried")).0 < 240.0
  tab.press("space")
  wait(1s)
  expect cell_of(tab, 0) == (4, 0)
  expect tab.texts(css(".stowed")) == ["5"] and on_crane(tab) == "2 cells for port 4"
}

test "the first game in README.md runs as it's shown there" {
  tab = open_game("/?voyage=maiden")
  for (port, cells, column_from_one, due) in [
    (5, 1, 1, 0), (4, 2, 2, 0), (1, 1, 4, 0), (4, 1, 2, 0), (3, 1, 1, 0), (3, 1, 5, 0),
    (2, 2, 4, 100), (1, 2, 4, 100), (5, 1, 4, 300), (2, 2, 1, 300),
  ] {
    expect on_crane(tab) == "{cells.with_noun("cell")} for port {port}"
    drop_at(tab, [column_from_one - 1])
    expect fees(tab) == "${due}"
  }

  expect List.filled_by(10, id => cell_of(tab, id))
    == [(0, 0), (1, 0), (3, 0), (1, 1), (0, 1), (4, 0), (3, 1), (3, 2), (3, 3), (0, 2)]

  tab.press("space")
  tab.click("Skip to the bill")
  expect tab.texts(css("tbody tr")) == [
    "Lifts at Redcliff 2 $200",
    "Lifts at Goldsand 1 $100",
    "Lifts at Greenholm 0 $0",
    "Lifts at Bluehaven 0 $0",
    "Lifts at Port Violet 0 $0",
  ]
  expect total(tab) == "$300" and tab.is_visible("$300 over par")
  expect tab.name_of(css("dialog .stars")) == "2 of 3 stars"

  tab.click("Bosun's stow")
  expect aboard(tab) == 10 and fees(tab) == "$0"
}

test "a second press while a container is falling does nothing" {
  tab = open_tab("/")
  tab.click(role(:img, "The ship"))
  wait(200ms)
  tab.press("space")
  wait(3s)
  expect aboard(tab) == 1 and cell_of(tab, 0) == (3, 0)
}

test "holding Space down drops only one container" {
  tab = open_tab("/")
  tab.key_down("space")
  wait(3s)
  tab.key_repeat("space")
  wait(2s)
  expect aboard(tab) == 1 and on_crane(tab) == "2 cells for port 4"
}

test "the other mouse button drops nothing" {
  tab = open_game()
  tab.right_click(each(role(:img, "The ship"), "Drop"))
  wait(1s)
  expect aboard(tab) == 0
}

test "the crane reaches both ends of the widest hold" {
  tab = open_game()
  choose(tab, "Gale Warning")
  expect becomes_true(20s, () => position(tab, css(".trolley")).0 > 11.0 * 60.0)
  expect becomes_true(20s, () => position(tab, css(".trolley")).0 < 60.0)
}

test "the crane waits while its tab is hidden" {
  tab = open_tab("/")
  wait(100ms)
  before = position(tab, css(".trolley")).0
  tab.hide()
  wait(2s)
  tab.show()
  wait(50ms)
  expect before < position(tab, css(".trolley")).0 < before + 20.0
}

test "the hold and the buttons fit the screens of phones, tablets and laptops" {
  set_time_limit(120s)
  tab = open_game()
  tab.click("Voyages")
  tab.click(css(".ticket", showing: "Gale Warning"))
  for (width, height) in screens {
    tab.resize(width, height)
    expect not tab.overflows_horizontally(css("html, .game > header"))

    (hold, button) = (tab.bounding_box(css(".backdrop")), tab.bounding_box("Drop"))
    expect hold.x >= 0.0 and hold.x + hold.width <= F64(width) and hold.width >= 12.0 * 20.0
    expect button.y + button.height <= F64(height) and not button.overlaps(hold)
  }
}

test "a warning covers no button, and nothing in the dock" {
  set_time_limit(120s)
  tab = open_game()
  tab.store(:local, "game", "nonsense")
  tab.reload()
  wait(1s)
  for (width, height) in screens {
    tab.resize(width, height)
    warning = tab.bounding_box(css(".toast"))
    expect tab.bounding_boxes(css("footer, .toolbar")).all(box => not box.overlaps(warning))
  }
}

test "a finger drops one container, on the picture or on the button" {
  set_time_limit(120s)
  tab = open_game()
  tab.tap(role(:img, "The ship"))
  wait(1s)
  expect aboard(tab) == 1
  aim_at(tab, 0)
  tab.tap("Drop")
  wait(3s)
  expect aboard(tab) == 2
}

test "a press that's held past the last drop doesn't set sail" {
  tab = open_game()
  drop_at(tab, costly_stow[..9])
  aim_at(tab, 0)
  key = each("space", "enter")
  tab.key_down(key)
  wait(2s)
  tab.key_repeat(key)
  tab.key_up(key)
  expect tab.is_visible("Set sail")
}

test "nothing that a person might press makes the page panic" {
  set_time_limit(120s)
  open_game().run_random_steps(60)
}
