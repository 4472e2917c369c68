import test_tabs { css, open_tab, wait }
import ./player { position }

with test_tabs

test "the first container hangs from a crane that sweeps and swings" {
  tab = open_tab("/")
  expect tab.texts(css(".carried")) == ["5"]
  expect position(tab, css(".trolley")).0.is_near(180.0, 5.0)

  // After a quarter of a swing, the container is 0.35 of a cell ahead of the trolley.
  wait(700ms)
  trolley = position(tab, css(".trolley")).0
  expect trolley.is_near(240.0, 5.0)
  expect position(tab, css(".carried")).0.is_near(trolley + 21.0, 0.5)
}
