import test_tabs { BrowserTab, css, role, wait }
import ./player { aboard, aim_at, costly_stow, drop_at, fees, finish, open_game, warnings }

with test_tabs

// Double-clicks near the foot of a button, which on a phone may be over the Drop button.
fn double_click_drops_nothing(tab: BrowserTab, target: Str) {
  wait(1s)
  tab.hover(target)
  box = tab.bounding_box(target)
  tab.point_at(target, box.width / 2.0, box.height - 10.0)
  tab.double_click(target)
  wait(1s)
  expect tab.count(role(:dialog)) == 0 and aboard(tab) == 0 and fees(tab) == "$0"
}

test "a double click that closes a dialog drops nothing, whatever is behind it" {
  set_time_limit(120s)
  tab = open_game()
  (width, height) = each((1280, 800), (390, 780))
  tab.resize(width, height)
  for opener in ["How to play", "Voyages"] {
    tab.click(opener)
    double_click_drops_nothing(tab, "Close")
  }

  for place in reverse 1..=8 {
    tab.click("Voyages")
    double_click_drops_nothing(tab, css("dialog li:nth-child({place}) button"))
  }

  for choice in ["Try again", "Next: Building Bridges"] {
    finish(tab, costly_stow)
    double_click_drops_nothing(tab, choice)
  }
}

test "a finger drops nothing just after a dialog has closed, and drops again in half a second" {
  set_time_limit(120s)
  tab = open_game()
  target = each(role(:img, "The ship"), "Drop")
  tab.tap("How to play")
  wait(1s)
  tab.tap("Close")
  wait(300ms)
  tab.tap(target)
  wait(250ms)

  // There's a marker for as long as the crane is holding the container.
  expect tab.count(css(".marker")) == 1 and aboard(tab) == 0
  tab.tap(target)
  wait(1s)
  expect aboard(tab) == 1
}

test "Space drops at once after a dialog has closed, and so does a click after starting over" {
  tab = open_game()
  tab.click("How to play")
  tab.click("Close")
  tab.press("space")
  wait(1s)
  expect aboard(tab) == 1

  tab.press("r")
  tab.click("Give up")
  wait(1s)

  // No game is under way now, so this opens no dialog.
  tab.press("r")
  tab.click(role(:img, "The ship"))
  wait(1s)
  expect tab.texts(css(".stowed")) == ["5"]
}

test "a double click neither answers the question that it opens, nor drops after answering it" {
  set_time_limit(120s)
  tab = open_game()
  (width, height) = each((1280, 800), (390, 780))
  tab.resize(width, height)
  drop_at(tab, [0])
  for place in 1..=8 {
    if place > 1 { tab.click("Voyages") }
    tab.double_click(
      if place > 1 { css("dialog li:nth-child({place}) button") } else { "Start over" }
    )
    wait(600ms)
    tab.double_click("Keep playing")
    wait(1s)
    expect tab.count(role(:dialog)) == 0 and aboard(tab) == 1 and fees(tab) == "$0"
  }

  tab.press("r")
  double_click_drops_nothing(tab, "Give up")
}

test "a double click that dismisses a warning drops nothing, and a later click does" {
  set_time_limit(120s)
  tab = open_game(size: (1280, 760))
  drop_at(tab, [0])
  tab.visit("/?voyage=atlantis")
  aim_at(tab, 0)
  tab.double_click("Dismiss")
  wait(1s)
  expect warnings(tab) == [] and aboard(tab) == 1 and fees(tab) == "$0"

  aim_at(tab, 2)
  tab.click(role(:img, "The ship"))
  wait(1s)
  expect aboard(tab) == 2 and fees(tab) == "$0"
}

type Warning = bad_link | bad_game | bad_logbook | cannot_save
type Press = click | tap | enter | escape

// Opens the game with this warning showing, and with the crane holding a container.
fn warned_of(warning: Warning) -> BrowserTab {
  tab = open_game()
  match warning {
    :bad_link => {}
    :bad_game => tab.store(:local, "game", "nonsense")
    :bad_logbook => tab.store(:local, "logbook", "nonsense")
    :cannot_save => tab.set_storage_full(true)
  }

  tab.visit(if warning == :bad_link { "/?voyage=atlantis" } else { "/?from=chat" })
  if warning == :cannot_save { tab.press("b") }
  wait(1s)
  expect warnings(tab).size == 1
  tab
}

fn press(tab: BrowserTab, target: Str, how: Press) {
  match how {
    :click => tab.click(target)
    :tap => tab.tap(target)
    :enter | :escape => tab.press_in(target, how.name)
  }
}

fn is_holding(tab: BrowserTab) -> Bool { tab.count(css(".marker")) == 1 }

test "however any warning is dismissed, no pointer drops for half a second, and then any does" {
  set_time_limit(120s)
  (which, how) = (each(0..4), each(Press.all))
  tab = warned_of(Warning.all[which])
  press(tab, "Dismiss", how)
  expect warnings(tab) == []

  pointers = [Press.click, :tap].flat_map(it => [(role(:img, "The ship"), it), ("Drop", it)])
  for pause in [0ms, 450ms] {
    wait(pause)
    for (target, pointer) in pointers { press(tab, target, pointer) }
    expect is_holding(tab)
  }

  wait(50ms)
  press(tab, pointers[which].0, pointers[which].1)
  expect not is_holding(tab)
}

test "Space drops at once after a warning is dismissed, and so does a click after one on its words" {
  tab = warned_of(:bad_link)
  if each(false, true) {
    press(tab, "Dismiss", each(Press.click, :enter, :escape))
    tab.press("space")
  } else {
    tab.click(css(".toast span"))
    tab.click(role(:img, "The ship"))
  }

  expect not is_holding(tab)
}

test "no pointer pauses for half a second after one has set sail, and then any does" {
  set_time_limit(120s)
  tab = open_game()
  drop_at(tab, costly_stow)
  expect tab.is_focused("Set sail")
  button = css("#main-button")
  for is_finger in [false, true] {
    for (gap, label) in [(0ms, "Pause"), (250ms, "Pause"), (450ms, "Pause"), (500ms, "Resume")] {
      for pause in [gap, 1s] {
        if is_finger { tab.tap(button) } else { tab.click(button) }
        wait(pause)
      }

      expect tab.is_visible(label)

      // She comes back ready to sail.
      tab.reload()
    }
  }
}

test "a key pauses at once, and so does a click after a key has set sail" {
  tab = open_game()
  drop_at(tab, costly_stow)
  expect tab.is_focused("Set sail")
  (first, second) = each(("click", "space"), ("click", "enter"), ("space", "click"))
  for press in [first, second] {
    if press == "click" { tab.click(css("#main-button")) } else { tab.press(press) }
  }

  expect tab.is_visible("Resume")
}
