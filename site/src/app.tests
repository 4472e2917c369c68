import test_tabs { css, open_tab, role, wait }
import ./player { cell_of, position }

with test_tabs

test "the first container hangs from a crane that sweeps and swings" {
  tab = open_tab("/")
  expect tab.texts(css(".carried")) == ["5"]
  expect position(tab, css(".trolley")).0.is_near(180.0, 5.0)

  // After a quarter of a swing, the container is 0.35 of a cell ahead of the trolley.
  wait(700ms)
  trolley = position(tab, css(".trolley")).0
  expect trolley.is_near(240.0, 5.0)
  expect position(tab, css(".carried")).0.is_near(trolley + 21.0, 0.5)
}

test "Space drops the container, and its swing carries it on into the next column" {
  tab = open_tab("/")

  // It's over column 3, and moving right at about 2 cells a second.
  wait(300ms)
  expect 180.0 < position(tab, css(".carried")).0 < 240.0
  tab.press("space")
  wait(1s)
  expect cell_of(tab, 0) == (4, 0)
  expect tab.texts(css(".stowed")) == ["5"] and tab.texts(css(".carried")) == ["4"]
}

test "a second press while a container is falling does nothing" {
  tab = open_tab("/")
  tab.click(role(:img, "The ship"))
  wait(200ms)
  tab.press("space")
  wait(3s)
  expect tab.count(css(".stowed")) == 1 and cell_of(tab, 0) == (3, 0)
}

test "holding Space down drops only one container" {
  tab = open_tab("/")
  tab.key_down("space")
  wait(3s)
  tab.key_repeat("space")
  wait(2s)
  expect tab.count(css(".stowed")) == 1 and tab.texts(css(".carried")) == ["4"]
}
