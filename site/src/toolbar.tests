import test_tabs { css, open_blank_tab, open_tab, role, wait }
import ./player {
  aboard, costly_stow, drop_at, fees, give_up, on_crane, open_game, position, records, warnings,
}

with test_tabs

test "starting over clears the hold and the fees, even halfway through a bad drop" {
  tab = open_game()
  drop_at(tab, [2, 2])
  give_up(tab)
  wait(3s)
  expect aboard(tab) == 0 and fees(tab) == "$0"
  expect on_crane(tab) == "1 cell for port 5" and tab.count(css(".marker")) == 1
}

test "R in the middle of a voyage goes back to the quay, and no bill follows" {
  tab = open_game()
  drop_at(tab, costly_stow)
  tab.press("space")
  wait(5s)
  tab.press("r")
  tab.click("Give up")
  wait(40s)
  expect tab.count(role(:dialog)) == 0 and tab.count(css(".parked, .sign")) == 0
  expect tab.is_visible("Fees due") and tab.is_focused("Drop")
}

test "the keys open the dialogs, and nothing is dropped while one is open" {
  tab = open_game()
  tab.press("v")
  expect tab.is_visible(role(:dialog, "Voyages"))
  tab.press("escape")
  tab.press("?")
  expect tab.is_visible(role(:dialog, "How to play"))
  tab.press("space")
  wait(2s)
  expect aboard(tab) == 0

  // The clock stops for a dialog, so a drop that had got through would land after it's closed.
  tab.press("?")
  tab.press_in("Run the crane at half speed", "space")
  tab.press("escape")
  wait(2s)
  expect tab.count(role(:dialog)) == 0 and aboard(tab) == 0
}

test "the slow crane takes twice as long, and is remembered" {
  tab = open_tab("/")
  tab.click("How to play")
  tab.click("Run the crane at half speed")
  tab.reload()

  // At full speed, the trolley is here after 0.7 seconds.
  wait(1400ms)
  expect position(tab, css(".trolley")).0.is_near(240.0, 5.0)
}

test "the slow crane doesn't slow a fall" {
  tab = open_game()
  tab.click("How to play")
  tab.click("Run the crane at half speed")
  expect tab.is_checked("Run the crane at half speed")
  tab.click("Close")
  tab.press("space")
  wait(300ms)
  expect aboard(tab) == 0
  wait(500ms)
  expect aboard(tab) == 1
}

test "settings that can't be read are the usual ones, and cost no record" {
  tab = open_blank_tab()
  tab.store(:local, "settings", "nonsense")
  tab.store(:local, "logbook", `{"best":{"maiden":{"total":300,"stars":2}}}`)
  tab.visit("/")
  expect warnings(tab) == [] and tab.attribute("Mute", "aria-pressed") == "false"

  // Building Bridges has opened. Its trolley starts at 240, and at half speed would be near 278.
  wait(700ms)
  expect position(tab, css(".trolley")).0.is_near(315.0, 5.0)
  expect records(tab).0[0] == "Best $300"
}

test "the settings are read and written in the words that they always were" {
  tab = open_blank_tab()
  tab.store(:local, "settings", `{"has_slow_crane":true,"is_muted":false}`)
  tab.visit("/")
  tab.press("m")
  expect tab.stored(:local, "settings") == `{"has_slow_crane":true,"is_muted":true}`
}

test "muting is remembered" {
  tab = open_tab("/")
  expect tab.attribute("Mute", "aria-pressed") == "false"
  tab.press("m")
  tab.reload()
  expect tab.attribute("Mute", "aria-pressed") == "true"
}

test "M that's held mutes or unmutes just once" {
  tab = open_game()
  tab.key_down("m")
  tab.key_repeat("m")
  tab.key_up("m")
  expect tab.attribute("Mute", "aria-pressed") == "false"
}
