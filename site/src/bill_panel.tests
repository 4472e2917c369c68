import test_tabs { BrowserTab, css, role, wait }
import ./player {
  aboard, choose, copied_link, costly_stow, drop_at, expect_fresh, fees, finish, on_crane,
  open_game, par_stow, resume, status, total,
}

with test_tabs

test "the bill lists each port's lifts, and rates the total against par" {
  tab = open_game()
  finish(tab, costly_stow)
  expect tab.texts(css("tbody tr")) == [
    "Lifts at Redcliff 2 $200",
    "Lifts at Goldsand 1 $100",
    "Lifts at Greenholm 0 $0",
    "Lifts at Bluehaven 0 $0",
    "Lifts at Port Violet 0 $0",
  ]
  expect total(tab) == "$300"
  expect tab.is_visible("$300 over par") and tab.name_of(css("dialog .stars")) == "2 of 3 stars"
}

test "the bill lists bad drops and cargo that was left ashore" {
  tab = open_game()

  // The second drop is a bad one, two containers find no place, and a 5 goes on a 4.
  finish(tab, [3, 3, 1, 3, 5, 5, 1, 2, 1])
  expect tab.texts(css("tbody tr"))[3..] == [
    "Lifts at Bluehaven 1 $100",
    "Lifts at Port Violet 0 $0",
    "Bad drops 1 $50",
    "Left ashore 2 $800",
  ]
  expect total(tab) == "$950" and fees(tab) == "$950"
  expect tab.name_of(css("dialog .stars")) == "1 of 3 stars"
}

test "the copied result has the bill, a picture of the hold and a link" {
  tab = open_game()
  finish(tab, costly_stow)
  tab.click("Copy result")
  expect tab.copied() == """
    First Port on Top: Maiden Voyage
    ★★ $300 in fees, par $0
    ⬛⬛⬛🟪⬛⬛
    🟨🟨⬛🟥🟥⬛
    🟩🟦⬛🟨🟨⬛
    🟪🟦🟦🟥🟩⬛
    https://page.test/?voyage=maiden
    """
}

test "the copied link keeps the page's path, and no other query or fragment" {
  tab = open_game()
  tab.visit("/games/first%20port/?from=chat#top?voyage=gale")
  finish(tab, costly_stow)
  expect copied_link(tab) == "https://page.test/games/first%20port/?voyage=maiden"
}

test "the bill can be closed and opened again, and trying again starts afresh" {
  tab = open_game()
  finish(tab, costly_stow)
  tab.press("escape")
  wait(1s)
  expect tab.count(role(:dialog)) == 0
  tab.click("See the bill")
  tab.click("Try again")
  expect fees(tab) == "$0" and aboard(tab) == 0

  tab.press("space")
  wait(1s)
  expect tab.texts(css(".stowed")) == ["5"]
}

test "the bosun's stow can be seen and sailed, and earns no record" {
  tab = open_game()
  finish(tab, costly_stow)
  tab.click("Bosun's stow")
  expect status(tab) == "This is how the bosun would stow her."
  expect aboard(tab) == 10 and fees(tab) == "$0"

  tab.press("space")
  tab.click("Skip to the bill")
  expect tab.is_visible("The bosun's bill") and tab.count(css("dialog .stars")) == 0
  tab.click("Try again")
  tab.click("Voyages")
  expect tab.texts(css(".record"))[0] == "Best $300"

  tab.click("Close")
  finish(tab, costly_stow)
  expect tab.is_visible("$300 over par")
}

test "a bill is rated against its own voyage's par" {
  tab = open_game()
  choose(tab, "Evening Breeze")
  finish(tab, par_stow)
  expect tab.texts(css("dialog hgroup :is(h2, p)"))
    == ["You matched the bosun!", "Evening Breeze, par $100"]
  expect tab.name_of(css("dialog .stars")) == "3 of 3 stars"
  expect tab.is_visible("Next: The Long Haul")

  tab.click("Copy result")
  expect tab.copied()?.lines()[1] == "★★★ $100 in fees, par $100"
}

test "a bill under par beats the bosun, and the last route's leads to the list" {
  set_time_limit(120s)
  tab = open_game("/?voyage=gale")
  finish(tab, [3, 2, 10, 11, 0, 11, 7, 7, 9, 4, 0, 10, 10, 6, 2, 11, 2, 9, 5, 9, 2, 0, 0, 0])
  expect tab.texts(css("tbody tr")) == [
    "Lifts at Redcliff 0 $0",
    "Lifts at Goldsand 1 $100",
    "Lifts at Greenholm 0 $0",
    "Lifts at Bluehaven 0 $0",
    "Lifts at Port Violet 0 $0",
  ]
  expect total(tab) == "$100" and tab.name_of(css("dialog .stars")) == "3 of 3 stars"
  expect tab.is_visible("You beat the bosun by $200!") and tab.is_focused("Choose a voyage")

  tab.click("Choose a voyage")
  expect tab.texts(css(".ticket strong"))[5] == "Gale Warning"
  expect tab.texts(css(".record"))[5] == "Best $100"
}

test "a day's bill has no next route, and trying again starts that day's cargo, not today's" {
  set_time_limit(120s)
  tab = open_game("/?voyage=2026-12-25")
  finish(tab, [0, 0, 3, 4, 5, 0, 3, 4, 5, 1, 5, 3, 7, 8, 8, 3, 3, 1])
  expect total(tab) == "$100"
  expect tab.texts(css(".choices button"))
    == ["Choose a voyage", "Try again", "Bosun's stow", "Copy result"]

  tab.click("Try again")
  expect_fresh(tab, "Cargo of 2026-12-25", "$100")
  expect on_crane(tab) == "3 cells for port 1" and tab.count(css(".queue li")) == 17
}

test "Space that's held on See the bill leaves the bill open" {
  tab = open_game()
  finish(tab, costly_stow)
  tab.press("escape")
  tab.key_down("space")
  wait(600ms)
  tab.key_repeat("space")
  tab.key_up("space")
  expect tab.texts(css("dialog h2")) == ["$300 over par"]
}

// Each cell is inside the bill, and nothing in it is cut off or has to be scrolled sideways to.
fn expect_lines_whole(tab: BrowserTab) {
  frame = tab.bounding_box(css(".total"))
  expect tab.bounding_box(css("table")).width <= frame.width
  for cell in tab.bounding_boxes(css("th, td")) {
    expect frame.x - 0.5 <= cell.x and cell.x + cell.width <= frame.x + frame.width + 0.5
  }

  expect not tab.overflows_horizontally(css("dialog, dialog div, th, td, .total"))
}

test "a long bill's fees are whole on a small touch screen" {
  set_time_limit(120s)
  tab = open_game(size: (320, 568), has_touch: true)
  tab.press("b")
  drop_at(tab, [3, 3, 1])
  tab.press("u")
  finish(tab, [1, 1, 3, 5, 1, 0])
  wait(1s)
  expect tab.name_of(css("dialog .stars")) == "1 of 3 stars"
    and is_in_view(tab, css("dialog .stars"))
  expect tab.texts(css("td:last-child"))
    == ["$100", "$0", "$0", "$0", "$0", "$50", "$1,200", "$25", "$50"]
  expect total(tab) == "$1,425"
  expect_lines_whole(tab)
}

test "every line of a bill is whole, at any width from 320 and however large its fees" {
  set_time_limit(120s)
  (bad_drops, fee) = each((1, "$50"), (2000, "$100,000"))
  tab = resume("maiden", [3] + List.filled(bad_drops, 3) + [1, 1], has_touch: each(false, true))
  tab.press("b")
  tab.press("u")
  finish(tab, [1, 3, 5, 1, 0])
  wait(1s)
  expect tab.texts(css("td:last-child"))[5..] == [fee, "$1,200", "$25", "$50"]
  for width in [320, 340, 360, 361, 375, 390, 412, 480, 768] {
    for height in [256, 568] {
      tab.resize(width, height)
      expect_lines_whole(tab)
    }
  }
}

fn is_in_view(tab: BrowserTab, target: Str) -> Bool {
  (box, frame) = (tab.bounding_box(target), tab.bounding_box(role(:dialog)))
  max(frame.y, 0.0) <= box.y and box.y + box.height <= min(frame.y + frame.height, 568.0)
}

test "a long bill opens at its stars on a small phone, each time, and scrolls to its buttons" {
  set_time_limit(120s)
  tab = open_game()
  tab.resize(320, 568)
  tab.press("b")
  drop_at(tab, [3, 3, 1])
  tab.press("u")
  finish(tab, [1, 1, 3, 5, 1, 0])
  for _ in 0..2 {
    wait(1s)
    expect tab.name_of(css("dialog .stars")) == "1 of 3 stars"
    expect tab.texts(css("dialog h2")) == ["$1,425 over par"]
    expect is_in_view(tab, css("dialog .stars")) and is_in_view(tab, css("dialog h2"))
    expect tab.is_focused("Next: Building Bridges")

    tab.scroll_by(css("dialog h2"), 0.0, 600.0)
    expect is_in_view(tab, css(".total")) and is_in_view(tab, css("dialog .choices"))
    tab.press("escape")
    tab.press("space")
  }
}
