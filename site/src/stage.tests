import random
import test_tabs { BrowserTab, css, wait }
import ./player { aboard, costly_stow, drop_at, fees, open_game, resume }

with test_tabs

fn open_gale(size: (Int, Int), has_touch: Bool) -> BrowserTab {
  open_game("/?voyage=gale", size: size, has_touch: has_touch)
}

fn expect_picture_in_view(tab: BrowserTab, size: (Int, Int)) {
  expect tab.bounding_box(css(".stage")).height >= 160.0
  for box in tab.bounding_boxes(css(".stage, .backdrop, .carried, .trolley")) {
    expect box.y >= -0.5 and box.y + box.height <= F64(size.1) + 0.5
  }

  hold = tab.bounding_box(css(".backdrop"))
  expect hold.x >= 0.0 and hold.x + hold.width <= F64(size.0)
}

// A hover scrolls to its target, and fails if something else is then in front of it.
fn expect_reachable(tab: BrowserTab, target: Str, size: (Int, Int)) {
  tab.hover(target)
  box = tab.bounding_box(target)
  expect 0.0 < box.x + box.width / 2.0 < F64(size.0)
    and 0.0 < box.y + box.height / 2.0 < F64(size.1)
}

test "a short window shows the hold and the crane, and B, Space and U leave them in view" {
  set_time_limit(120s)
  (size, has_touch) =
    each(((546, 264), false), ((320, 256), false), ((360, 320), true), ((533, 320), true))
  tab = open_gale(size, has_touch)
  expect_picture_in_view(tab, size)
  tab.press("b")
  expect_picture_in_view(tab, size)
  drop_at(tab, [0])
  expect_picture_in_view(tab, size)
  tab.press("u")
  expect_picture_in_view(tab, size)

  for target in [css(".queue li:first-child"), css(".helps"), "Drop", "Voyages"] {
    expect_reachable(tab, target, size)
  }

  expect fees(tab) == "$75" and aboard(tab) == 0
}

// This stow of Gale Warning leaves eleven ashore.
const stranding_stow = [0, 7, 9, 9, 4, 5, 1, 1, 2, 9, 9, 10]

test "the picture keeps its height on a small phone with eleven ashore, and each can be found" {
  set_time_limit(120s)
  size = (375, 553)
  tab = open_gale(size, true)
  drop_at(tab, stranding_stow)
  tab.press("b")
  expect fees(tab) == "$4,925" and tab.count(css(".ashore li")) == 11
  expect_picture_in_view(tab, size)
  expect not tab.bounding_box(css(".advice p")).overlaps(tab.bounding_box(css(".backdrop")))
  for place in 1..=11 {
    expect_reachable(tab, css(".ashore li:nth-child({place})"), size)
  }
}

// The tightest corners of each layout, and some windows that are drawn at random.
fn windows(seed: Int) -> List<(Int, Int)> {
  var rng = random.new(seed)
  List.filled_by(3, _ => (320 + rng.below(700), 256 + rng.below(400)))
    + [(320, 256), (320, 341), (479, 480), (480, 256), (721, 256), (320, 481), (641, 481)]
}

fn expect_playable(tab: BrowserTab, size: (Int, Int), targets: [Text]) {
  tab.resize(size.0, size.1)
  for target in targets {
    expect_reachable(tab, target, size)
    expect_picture_in_view(tab, size)
  }

  expect not tab.overflows_horizontally(css("html"))
}

test "in any window, the picture stays in view while each button and list is reached" {
  set_time_limit(120s)

  // After ten drops, some are still in the queue.
  (count, ends) = each(
    (10, [".queue li:first-child", ".queue li:last-child"]),
    (12, [".ashore li:first-child", ".fees"]),
  )
  tab = resume("gale", stranding_stow[..count], has_touch: each(false, true))
  tab.press("b")
  before = fees(tab)
  targets =
    ends.map(end => css(end)) + [css(".ashore li:last-child"), "Voyages", "Undo, $50", "Drop"]
  for size in windows(count) { expect_playable(tab, size, targets) }
  expect fees(tab) == before
}

test "an undo brings the queue's front back, if it was scrolled away to see those ashore" {
  set_time_limit(120s)
  tab = resume("gale", stranding_stow[..11])
  tab.resize(480, 256)
  tab.hover(css(".ashore li:last-child"))
  expect tab.bounding_box(css("footer [role=status]")).y < tab.bounding_box(css(".news")).y
  tab.press("u")
  (front, news) = (tab.bounding_box(css(".queue li:first-child")), tab.bounding_box(css(".news")))
  expect news.y <= front.y and front.y + front.height <= news.y + news.height
  expect tab.bounding_box(css("footer [role=status]")).y == news.y
}

test "in any window, the picture stays in view at sea, while each button is reached" {
  set_time_limit(120s)
  tab = resume("maiden", costly_stow, has_touch: each(false, true))
  tab.press("space")
  tab.press("space")
  for size in windows(0) {
    expect_playable(tab, size, ["Faster", "Skip to the bill", "Resume"])
  }
}

test "in a short window, a warning covers neither the hold, the hanging container nor the toolbar" {
  set_time_limit(120s)
  tab = open_game(has_touch: each(false, true))
  for (width, height) in windows(0).filter(size => size.1 <= 480) + [(667, 375)] {
    tab.resize(width, height)
    tab.store(:local, "game", "nonsense")
    tab.visit("/?voyage=night_shift&width={width}&height={height}")
    warning = tab.bounding_box(css(".toast"))
    expect tab.bounding_boxes(css(".backdrop, .carried, .toolbar"))
      .all(box => not box.overlaps(warning))
  }
}

fn swipe(tab: BrowserTab, from: Str, distance: F64) {
  tab.finger_down(css(from), 5.0, 5.0)
  tab.finger_move(css(from), 5.0, 5.0 + distance)
  tab.finger_up()
  wait(1s)
}

fn is_whole(tab: BrowserTab, target: Str) -> Bool {
  box = tab.bounding_box(target)
  0.0 <= box.y <= 256.0 - box.height and not box.overlaps(tab.bounding_box(css(".stage")))
}

test "in the smallest window, a finger scrolls to the top bar and back, and drops nothing" {
  set_time_limit(120s)
  tab = open_gale((320, 256), true)
  expect is_whole(tab, "Drop") and is_whole(tab, css(".queue li:first-child"))
  swipe(tab, "#queue-title small", 70.0)
  swipe(tab, ".fees", 150.0)
  expect is_whole(tab, "Voyages") and not is_whole(tab, "Drop")
  swipe(tab, ".fees", -65.0)
  swipe(tab, "[role=status]", -150.0)
  expect is_whole(tab, "Drop") and aboard(tab) == 0 and fees(tab) == "$0"
}
