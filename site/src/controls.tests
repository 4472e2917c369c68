import test_tabs { BrowserTab, css, role, wait }
import ./player { choose, costly_stow, drop_at, fees, open_game, voyage_name }
import ./toolbar { commands }

with test_tabs

// Plays the first route until the main button offers this step.
fn game_at(step: Step) -> BrowserTab {
  tab = open_game()
  drop_at(tab, if step == :drop { costly_stow[..3] } else { costly_stow[..] })
  if step is :pause | :resume | :see_bill { tab.click("Set sail") }
  if step == :resume { tab.click("Pause") }
  if step == :see_bill {
    tab.click("Skip to the bill")
    tab.press("escape")
  }

  expect tab.is_focused(step.label)
  tab
}

// What the page says, and where the container that's on the crane is, if there is one.
fn state(tab: BrowserTab) -> (Text, Text?) {
  crate = css(".carried")
  (tab.screen(), if tab.count(crate) == 1 { tab.attribute(crate, "transform") } else { none })
}

fn expect_repeats_do_nothing(tab: BrowserTab, key: Str) {
  wait(2s)
  before = state(tab)
  tab.key_repeat(key)
  expect state(tab) == before
  tab.key_up(key)
  expect state(tab) == before
}

test "a key that's held acts once, at every step of a game" {
  set_time_limit(120s)
  tab = game_at(each(Step.all))

  // These leave the game at its step, so they can share one.
  for command in commands.filter(it => it.id != :start_over) {
    tab.key_down(command.keys)
    expect_repeats_do_nothing(tab, command.keys)
    tab.press("escape")
  }

  // M has turned the sound on, which would move the test to Chromium.
  tab.press("m")
  key = each("space", "enter", "r")
  tab.key_down(key)
  expect_repeats_do_nothing(tab, key)
}

test "a key that's still held when a dialog opens presses nothing in it" {
  tab = game_at(:drop)
  key = each("space", "enter")
  tab.key_down(key)
  tab.click(each("Voyages", "How to play"))
  expect_repeats_do_nothing(tab, key)
}

test "Space that goes down on a dialog's button still presses it, however long it's held" {
  tab = game_at(:see_bill)
  tab.press("space")
  tab.key_down("space")
  tab.key_repeat("space")
  tab.key_up("space")
  expect tab.count(role(:dialog)) == 0 and tab.is_visible("Building Bridges")
}

const question = role(:dialog, "Give up this game?")

fn has_seven_aboard(tab: BrowserTab) -> Bool {
  tab.count(css("dialog")) == 0
    and voyage_name(tab) == "Maiden Voyage"
    and tab.count(css(".stowed")) == 7
    and fees(tab) == "$100"
}

test "a game under way is given up only by agreeing to it" {
  tab = open_game()
  drop_at(tab, costly_stow[..7])
  tab.press("v")
  tab.press("space")
  expect has_seven_aboard(tab)

  tab.press("r")
  expect tab.is_visible(question) and tab.is_focused("Keep playing")
  tab.press("space")
  expect has_seven_aboard(tab)

  choose(tab, "Building Bridges")
  expect tab.is_visible(question) and tab.is_focused("Keep playing")
  tab.press("escape")
  expect has_seven_aboard(tab)

  tab.press("r")
  tab.click("Give up")
  expect tab.count(css(".stowed")) == 0 and fees(tab) == "$0"
  tab.reload()
  expect tab.count(css(".stowed")) == 0 and fees(tab) == "$0"
  tab.press("r")
  expect tab.count(css("dialog")) == 0
}
