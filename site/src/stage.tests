import test_tabs { BrowserTab, css }
import ./player { drop_at, fees, open_game }

with test_tabs

fn open_gale(size: (Int, Int), has_touch: Bool) -> BrowserTab {
  open_game("/?voyage=gale", size: size, has_touch: has_touch)
}

fn expect_picture_in_view(tab: BrowserTab, size: (Int, Int)) {
  expect tab.bounding_box(css(".stage")).height >= 160.0
  for box in tab.bounding_boxes(css(".stage, .backdrop, .carried, .trolley")) {
    expect box.y >= -0.5 and box.y + box.height <= F64(size.1) + 0.5
  }

  hold = tab.bounding_box(css(".backdrop"))
  expect hold.x >= 0.0 and hold.x + hold.width <= F64(size.0)
}

// A hover scrolls to its target, and fails if something else is then in front of it.
fn expect_reachable(tab: BrowserTab, target: Str, size: (Int, Int)) {
  tab.hover(target)
  box = tab.bounding_box(target)
  expect 0.0 < box.x + box.width / 2.0 < F64(size.0)
    and 0.0 < box.y + box.height / 2.0 < F64(size.1)
}

test "a short window shows the hold and the crane, and B, Space and U leave them in view" {
  set_time_limit(120s)
  (size, has_touch) =
    each(((546, 264), false), ((320, 256), false), ((360, 320), true), ((533, 320), true))
  tab = open_gale(size, has_touch)
  expect_picture_in_view(tab, size)
  tab.press("b")
  expect_picture_in_view(tab, size)
  drop_at(tab, [0])
  expect_picture_in_view(tab, size)
  tab.press("u")
  expect_picture_in_view(tab, size)

  for target in [css(".queue li:first-child"), css(".helps"), "Drop", "Voyages"] {
    expect_reachable(tab, target, size)
  }

  expect fees(tab) == "$75" and tab.count(css(".stowed")) == 0
}

// This stow of Gale Warning leaves eleven ashore.
const stranding_stow = [0, 7, 9, 9, 4, 5, 1, 1, 2, 9, 9, 10]

test "the picture keeps its height on a small phone with eleven ashore, and each can be found" {
  set_time_limit(120s)
  size = (375, 553)
  tab = open_gale(size, true)
  drop_at(tab, stranding_stow)
  tab.press("b")
  expect fees(tab) == "$4,925" and tab.count(css(".ashore li")) == 11
  expect_picture_in_view(tab, size)
  expect not tab.bounding_box(css(".advice p")).overlaps(tab.bounding_box(css(".backdrop")))
  for place in 1..=11 {
    expect_reachable(tab, css(".ashore li:nth-child({place})"), size)
  }
}
