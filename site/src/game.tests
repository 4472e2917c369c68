import test_tabs { BrowserTab, css, wait }
import ./player { aim_at, cell_of, drop_at, fees, open_game }

with test_tabs

test "a reload keeps the hold, the queue and the fees, and the game can be finished" {
  tab = open_game()

  // The second drop is a bad one.
  drop_at(tab, [0, 0, 1, 3, 1, 0, 4, 3])
  tab.reload()
  expect tab.count(css(".stowed")) == 7 and fees(tab) == "$150"
  expect List.filled_by(7, id => cell_of(tab, id))
    == [(0, 0), (1, 0), (3, 0), (1, 1), (0, 1), (4, 0), (3, 1)]
  expect tab.texts(css(".carried")) == ["1"]
  expect tab.attribute(css(".carried .side"), "width") == "118"
  expect tab.texts(css(".queue li")) == ["5", "2"] and tab.texts(css(".queue .length-2")) == ["2"]

  drop_at(tab, [3, 3, 0])
  tab.click("Set sail")
  tab.click("Skip to the bill")
  expect tab.texts(css(".total span")) == ["Total", "$350"]
}

test "a bad drop that's falling at a reload is charged" {
  tab = open_game()
  drop_at(tab, [0])
  aim_at(tab, 0)
  tab.press("space")
  expect fees(tab) == "$0"
  tab.reload()
  expect tab.count(css(".stowed")) == 1 and fees(tab) == "$50"
  expect tab.texts(css(".carried")) == ["4"]
  expect tab.attribute(css(".carried .side"), "width") == "118"
}
