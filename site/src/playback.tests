import test_tabs { BrowserTab, becomes_true, css, wait }
import ./player { cell_of, costly_stow, drop_at, open_game }

with test_tabs

fn sail_costly_stow() -> BrowserTab {
  tab = open_game()
  drop_at(tab, costly_stow)
  tab.click("Set sail")
  tab
}

test "at the first port, the two containers in the way go on the rack and then back aboard" {
  tab = sail_costly_stow()
  expect becomes_true(10s, () => tab.count(css(".parked")) == 2)
  expect tab.texts(css(".sign")) == ["1 · Redcliff"]
  expect tab.texts(css(".parked")) == ["5", "2"] and tab.texts(css(".carried")) == ["1"]

  expect becomes_true(10s, () => tab.texts(css(".sign")).has("2 · Goldsand"))
  expect tab.texts(css(".stowed")).sorted() == ["2", "2", "3", "3", "4", "4", "5", "5"]
  expect cell_of(tab, 6) == (3, 1) and cell_of(tab, 8) == (3, 2)

  // The 2 has lost the container that was under its left end.
  expect tab.attribute(css(".prop"), "d")?.starts_with("M 194 -2 ") == true
}

test "the ship ends her voyage empty, at the last port" {
  tab = sail_costly_stow()
  wait(45s)
  expect tab.texts(css(".sign")) == ["5 · Port Violet"]
  expect tab.count(css(".stowed, .parked, .carried, .prop")) == 0
}
