import test_tabs { BrowserTab, css, role, wait }
import ./player {
  aboard, choose, costly_stow, drop_at, fees, finish, game_shown, open_game, question, voyage_name,
}
import ./toolbar { toolbar_commands }

with test_tabs

// Plays the first route until the main button offers this step.
fn game_at(step: Step) -> BrowserTab {
  tab = open_game()
  drop_at(tab, if step == :drop { costly_stow[..3] } else { costly_stow[..] })
  if step is :pause | :resume | :see_bill { tab.click("Set sail") }
  if step == :resume { tab.press("space") }
  if step == :see_bill {
    tab.click("Skip to the bill")
    tab.press("escape")
  }

  expect tab.is_focused(step.label)
  tab
}

// What the page says, and where the container that's on the crane is, if there is one.
fn state(tab: BrowserTab) -> (Text, Text?) {
  crate = css(".carried")
  (tab.screen(), if tab.count(crate) == 1 { tab.attribute(crate, "transform") } else { none })
}

fn expect_repeats_do_nothing(tab: BrowserTab, key: Str) {
  wait(2s)
  before = state(tab)
  tab.key_repeat(key)
  expect state(tab) == before
  tab.key_up(key)
  expect state(tab) == before
}

test "a key that's held acts once, at every step of a game" {
  set_time_limit(120s)
  tab = game_at(each(Step.all))

  // These leave the game at its step, so they can share one.
  for command in toolbar_commands.filter(it => it.id != :start_over) {
    tab.key_down(command.keys)
    expect_repeats_do_nothing(tab, command.keys)
    tab.press("escape")
  }

  // M has turned the sound on, which would move the test to Chromium.
  tab.press("m")
  key = each("space", "enter", "r")
  tab.key_down(key)
  expect_repeats_do_nothing(tab, key)
}

test "a key that's still held when a dialog opens presses nothing in it" {
  tab = game_at(:drop)
  key = each("space", "enter")
  tab.key_down(key)
  tab.click(each("Voyages", "How to play", "Start over"))
  expect_repeats_do_nothing(tab, key)
}

test "Space that goes down on a dialog's button still presses it, however long it's held" {
  tab = game_at(:see_bill)
  tab.press("space")
  tab.key_down("space")
  tab.key_repeat("space")
  tab.key_up("space")
  expect tab.count(role(:dialog)) == 0 and tab.is_visible("Building Bridges")
}

fn has_seven_aboard(tab: BrowserTab) -> Bool {
  tab.count(css("dialog")) == 0
    and voyage_name(tab) == "Maiden Voyage"
    and aboard(tab) == 7
    and fees(tab) == "$100"
}

test "a game under way is given up only by agreeing to it" {
  tab = open_game()
  drop_at(tab, costly_stow[..7])
  tab.press("v")
  tab.press("space")
  expect has_seven_aboard(tab)

  tab.press("r")
  expect tab.is_visible(question) and tab.is_focused("Keep playing")
  tab.press("space")
  expect has_seven_aboard(tab)

  choose(tab, "Building Bridges")
  expect tab.is_visible(question) and tab.is_focused("Keep playing")
  tab.press("escape")
  expect has_seven_aboard(tab)

  tab.press("r")
  tab.click("Give up")
  expect aboard(tab) == 0 and fees(tab) == "$0"
  tab.reload()
  expect aboard(tab) == 0 and fees(tab) == "$0"
  tab.press("r")
  expect tab.count(css("dialog")) == 0
}

// Leaves any dialog that's open by this key, and expects the game to be as it was.
fn expect_kept(tab: BrowserTab, key: Str, before: [Text?]) {
  if tab.count(css("dialog")) == 1 { tab.press(key) }
  expect tab.count(css("dialog")) == 0 and game_shown(tab) == before
}

test "no command or voyage, and no key that comes after it, loses a game under way" {
  set_time_limit(120s)
  tab = game_at(each(Step.all.filter(step => step != :see_bill)))
  (before, saved) = (game_shown(tab), tab.stored(:local, "game"))
  for key in ["space", "enter", "escape"] {
    for command in toolbar_commands {
      tab.press(command.keys)
      expect_kept(tab, key, before)

      // This turns the sound off again, since it would move the test to Chromium.
      if command.id == :mute { tab.press(command.keys) }
    }

    tab.press("v")
    voyages = tab.count(css(".ticket"))
    tab.press("escape")
    for place in 1..=voyages {
      tab.press("v")
      tab.click(css("dialog li:nth-child({place}) button"))
      expect tab.count(question) == if place == 1 { 0 } else { 1 }
      expect_kept(tab, key, before)
      expect tab.is_focused(css("#main-button"))
    }
  }

  expect saved is not none and tab.stored(:local, "game") == saved
}

test "the question stops the clock, even for a first container that's still falling" {
  tab = open_game()
  tab.press("space")
  tab.press("r")
  before = state(tab)
  wait(5s)
  expect tab.is_visible(question) and state(tab) == before
  tab.click("Keep playing")
  wait(1s)
  expect aboard(tab) == 1
}

test "a game that's given up for another voyage doesn't come back" {
  tab = game_at(each(Step.drop, :set_sail, :pause))
  choose(tab, "Night Shift")
  expect tab.texts(css("dialog p"))
    == ["Your stow of Maiden Voyage will be lost, and you'll start Night Shift."]
  tab.click("Give up")
  expect voyage_name(tab) == "Night Shift" and tab.is_focused("Drop")
  tab.reload()
  expect aboard(tab) == 0
}

test "a surprise is always another voyage, and so is another day's cargo" {
  tab = open_game()
  choose(tab, "Surprise Cargo")
  drop_at(tab, [0])
  choose(tab, "Surprise Cargo")
  tab.click("Give up")
  expect aboard(tab) == 0

  choose(tab, "Today's Cargo")
  drop_at(tab, [0])
  choose(tab, "Today's Cargo")
  expect tab.count(css("dialog")) == 0 and aboard(tab) == 1

  tab.hide()
  wait(24h)
  tab.show()
  choose(tab, "Today's Cargo")
  tab.click("Give up")
  expect voyage_name(tab) == "Cargo of 2027-03-02" and aboard(tab) == 0
}

test "nothing asks once the bill has been shown, or about the bosun's stow" {
  tab = open_game()
  finish(tab, costly_stow)
  if each(false, true) { tab.click("Bosun's stow") } else { tab.press("escape") }
  if each(false, true) { tab.press("r") } else { choose(tab, "Maiden Voyage") }
  expect tab.count(css("dialog")) == 0 and tab.is_focused("Drop") and fees(tab) == "$0"
}
