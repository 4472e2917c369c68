// The first route's cargo, as (port, length), is
// (5, 1), (4, 2), (1, 1), (4, 1), (3, 1), (3, 1), (2, 2), (1, 2), (5, 1) and (2, 2).
import test_tabs { css, wait }
import ./charters { Route }
import ./layout { hanging_spot }
import ./player {
  aim_at, cell_of, drop_at, fees, give_up, number, on_crane, open_game, position, resume,
}

with test_tabs

test "a container lands where the marker was" {
  tab = open_game()
  drop_at(tab, [5, 0, 1, 5])
  expect [0, 1, 2, 3].map(id => cell_of(tab, id)) == [(5, 0), (0, 0), (1, 1), (5, 1)]

  aim_at(tab, 1)
  expect number(tab, css(".marker"), "y") == -132.0
}

test "the marker prices a drop, and outlines just the deliveries that it would trap" {
  tab = open_game()
  drop_at(tab, [0, 1, 2])
  aim_at(tab, 2)
  expect tab.texts(css(".label")) == ["+$100"]
  expect number(tab, css(".trapped"), "x") == 120.0 and number(tab, css(".trapped"), "y") == -88.0

  aim_at(tab, 1)
  expect tab.count(css(".label")) == 0 and tab.count(css(".trapped")) == 0
}

test "an unsupported container is warned of, and goes back to the crane if it's dropped" {
  tab = open_game()
  drop_at(tab, [2])
  aim_at(tab, 2)
  expect tab.texts(css(".label")) == ["No support"]
  expect tab.attribute(css(".loose-end"), "d")?.starts_with("M 202 -30 ") == true

  // The second press comes while the crane is still fetching it.
  drop_at(tab, [2])
  tab.press("space")
  wait(2s)
  expect tab.texts(css(".stowed")) == ["5"] and on_crane(tab) == "2 cells for port 4"
  expect tab.count(css(".marker")) == 1
}

test "the marker warns of a stack that's full" {
  tab = open_game()
  drop_at(tab, [0, 2, 0, 0, 0])
  aim_at(tab, 0)
  expect tab.texts(css(".label")) == ["Too high"]
}

test "the marker warns of a drop that would leave the next containers with no place" {
  tab = open_game()
  drop_at(tab, [3, 1, 3, 5, 5])
  aim_at(tab, 1)
  expect tab.texts(css(".label")) == ["Strands 2: +$800"]
}

test "a drop on long containers traps deliveries in other columns too" {
  tab = open_game()
  drop_at(tab, [0, 1, 3, 1, 0, 4, 3, 3])
  aim_at(tab, 4)

  // The 5 would be lifted for the 1s, the 2 and the 3. One of the 1s is in another column.
  expect tab.texts(css(".label")) == ["+$300"] and tab.count(css(".trapped")) == 4
}

test "the price of a drop that strands containers includes its own lifts" {
  tab = open_game()
  drop_at(tab, [3, 1, 1, 3, 5])

  // The 3 goes on the 1, and leaves the columns 0, 3, 1, 2, 0 and 1 high.
  aim_at(tab, 1)
  expect tab.texts(css(".label")) == ["Strands 2: +$900"] and tab.count(css(".bad > .marker")) == 1
  drop_at(tab, [1])
  expect fees(tab) == "$900"
}

test "the marker's color says whether a drop is free, costly or bad" {
  tab = open_game()
  drop_at(tab, [0, 2, 0, 0, 0])
  for (column, tone) in [(0, "bad"), (2, "free")] {
    aim_at(tab, column)
    expect tab.count(css(".{tone} > .marker")) == 1
  }

  give_up(tab)
  drop_at(tab, [0, 1, 3])
  aim_at(tab, 3)
  expect tab.texts(css(".label")) == ["+$100"] and tab.count(css(".costly > .marker")) == 1
}

test "the marker's label rises past the numbers that it would cover, and no further" {
  tab = open_game()

  // The columns are 2, 1, 0, 0, 3 and 0 high. A label's middle is 17 over the floor of its tier.
  drop_at(tab, [4, 0, 4, 0, 4])
  aim_at(tab, 3)
  expect tab.texts(css(".label")) == ["Strands 2: +$800"]
  expect position(tab, css(".label")) == (210.0, -3.0 * 44.0 - 17.0)

  // Now they're 0, 1, 1, 4, 0 and 1 high, and the label is too short to reach the tall stack's.
  give_up(tab)
  drop_at(tab, [3, 1, 3, 3, 3, 5])
  aim_at(tab, 4)
  expect tab.texts(css(".label")) == ["No support"]
  expect position(tab, css(".label")) == (300.0, -2.0 * 44.0 - 17.0)
}

test "no label or fee tag covers the number of a stowed container" {
  set_time_limit(120s)
  stows: List<List<Int>> = [[4, 0, 4, 0, 4], [4, 1, 2, 2, 2], [3, 1, 3, 2, 0, 0, 2, 2]]
  tab = resume("maiden", each(stows))
  wait(1s)
  numbers = tab.bounding_boxes(css(".stowed :is(.plate, text)"))
  for column in 0..6 {
    aim_at(tab, column)
    for cover in tab.bounding_boxes(css(".label, .tag")) {
      expect numbers.all(plate => not plate.overlaps(cover))
    }
  }
}

test "Too high is clear of the hanging container and of every number, all through a sweep" {
  set_time_limit(120s)
  tab = open_game()
  drop_at(tab, [0, 1, 3, 1, 0, 4, 3, 3, 3])
  tab.resize(1280, 760)
  var times_seen = 0
  for _ in 0..80 {
    wait(100ms)
    if tab.count(css(".marker:is([x='120'], [x='180'])")) == 0 { continue }
    expect tab.texts(css(".label")) == ["Too high"]
    label = tab.bounding_box(css(".label"))
    expect tab.bounding_boxes(css(".carried, .stowed .plate")).all(box => not box.overlaps(label))
    expect not tab.bounding_box(css(".ghost .plate")).overlaps(tab.bounding_box(css(".label text")))
    times_seen += 1
  }

  expect times_seen >= 10
}

test "the longest container swings clear of the highest label, in any weather" {
  charter = each(Route.all).charter()
  for tick in 0..400 {
    spot = hanging_spot(charter.motion().pose_at(F64(tick) / 100.0, charter.columns), charter.tiers)

    // Its side is 238 by 42, and a label is 24 high.
    tilt = spot.tilt.abs().to_radians()
    expect spot.y + 119.0 * tilt.sin() + 21.0 * tilt.cos() < label_ceiling(charter.tiers) - 12.0
  }
}
