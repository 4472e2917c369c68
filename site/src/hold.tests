import ./cargo { Length }
import ./sketches { container, hold_with, sketch }

test "a container stops on the highest thing under it" {
  expect sketch(hold_with([(5, 2, 0), (4, 1, 1), (3, 3, 3)])) == [".4....", "55.333"]
}

test "a long container bridges a gap, and nothing gets into the gap afterward" {
  hold = hold_with([(5, 1, 0), (4, 1, 3), (2, 4, 0), (1, 1, 1)])
  expect sketch(hold) == [".1....", "2222..", "5..4.."]
}

test "a container is refused unless both of its ends are held up" {
  var hold = hold_with([(5, 1, 2)])
  expect hold.load(container(1, 3, id: 1), each(0, 1, 2)) == :unsupported
  expect sketch(hold) == ["..5..."]
}

test "the top tier can be used, but nothing goes above it" {
  var hold = hold_with([(4, 1, 0), (3, 1, 0), (2, 1, 0), (1, 1, 0)])
  expect hold.load(container(1, 1, id: 4), 0) == :too_high
  expect hold.stowed.size == 4
}

test "a jagged hold has no place for a container of two cells" {
  hold = hold_with([(1, 1, 0), (1, 1, 2), (1, 1, 4)])
  expect not hold.has_place_for(container(1, 2))
  expect hold.has_place_for(container(1, 3))
}

test "a lifted container goes back into its own columns, and settles" {
  var hold = hold_with([(1, 2, 1), (4, 2, 1), (3, 1, 2), (5, 1, 4)])
  hold.unload(:redcliff)
  expect sketch(hold) == ["..3...", ".44.5."]
  expect not hold.stowed.any(box => box.is_propped)
}

test "a bridge that loses one pier is propped, until it can settle again" {
  var hold = hold_with([(1, 1, 0), (2, 1, 2), (5, 3, 0)])
  hold.unload(:redcliff)
  expect sketch(hold) == ["555...", "..2..."]
  expect hold.stowed.map(box => box.is_propped) == [false, true]

  hold.unload(:goldsand)
  expect sketch(hold) == ["555..."]
  expect hold.stowed.map(box => box.is_propped) == [false]
}

type AnyColumn = Int where 0 <= it < 6

test "loading agrees with a model that keeps each column's height" (drops: [(Length, AnyColumn)]) {
  var hold = Hold(6, 4), heights = List.filled(6, 0)
  for id, (length, wanted) in drops {
    column = min(wanted, 6 - length)
    top = heights[column..column + length].max() else 0
    is_firm = top < 4 and heights[column] == top and heights[column + length - 1] == top

    expect (hold.load(container(1, length, id: id), column) == :firm) == is_firm
    if is_firm {
      expect hold.stowed.last()?.tier == top
      heights[column..column + length].fill(top + 1)
    }
  }
}
