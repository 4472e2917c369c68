// A whole game beside a plain model of it, which is a grid of cells. The model is written from the
// README's rules, and calls none of the game's code.
import random
import ./bill { bill_for }
import ./bosun
import ./cargo { Container, Port }
import ./crane { Pose }
import ./forecast { forecast }
import ./hold { Columns, Hold, Tiers }
import ./loading { Loading }
import ./play { Play }
import ./voyage { calls_of, lifts_of, trapped_by }

// The id in each cell, by its column and tier.
data Grid { cells: Map<(Int, Int), Int> = Map(), columns: Int, tiers: Int }

// Lets a container sink from above the hold until a cell stops it.
fn Grid.rest_tier(self, column: Int, length: Int) -> Int {
  for tier in reverse 0..@tiers {
    for at in column..column + length {
      if @cells.has((at, tier)) { return tier + 1 }
    }
  }

  0
}

fn Grid.holds_up(self, column: Int, length: Int, tier: Int) -> Bool {
  tier == 0 or (@cells.has((column, tier - 1)) and @cells.has((column + length - 1, tier - 1)))
}

fn Grid.accepts(self, column: Int, length: Int) -> Bool {
  tier = @rest_tier(column, length)
  tier < @tiers and @holds_up(column, length, tier)
}

fn Grid.has_room(self, length: Int) -> Bool {
  List.filled_by(@columns - length + 1, column => @accepts(column, length)).has(true)
}

fn Grid.put(edit self, container: Container, column: Int) {
  tier = @rest_tier(column, container.length)
  for at in column..column + container.length { @cells[(at, tier)] = container.id }
}

// Takes a container out after all that's over it, and lists each one with its first column.
fn Grid.dig_out(edit self, id: Int, edit out: List<(Int, Int)>) {
  own = @cells.keys().filter(cell => @cells.get(cell) == id)
  for (column, tier) in own {
    for above in tier + 1..@tiers {
      if @cells.get((column, above)) is some(other) { @dig_out(copy other, edit out) }
    }
  }

  for cell in own { _ = @cells.swap_remove(cell) }
  if own.min() is some((column, _)) { out.push((id, column)) }
}

// Returns the ids of the containers that were lifted aside.
fn Grid.call_at(edit self, port: Port, cargo: [Container]) -> List<Int> {
  var out = List<(Int, Int)>()
  for container in cargo.filter(it => it.port == port) { @dig_out(container.id, edit out) }

  lifted = out.filter(((id, _)) => cargo[id].port != port)
  for (id, column) in lifted.reversed() { @put(cargo[id], column) }
  lifted.map(((id, _)) => id).sorted()
}

fn Grid.all_lifts(self, cargo: [Container]) -> List<Int> {
  var sailing = copy self, lifted = List<Int>()
  for port in Port.all { lifted.append(sailing.call_at(port, cargo)) }
  lifted
}

// The deliveries for earlier ports that can't be dug out without moving `top`.
fn Grid.trapped_under(self, top: Container, cargo: [Container]) -> List<Int> {
  var sailing = copy self, trapped = List<Int>()
  for port in Port.all[..Int(top.port)] {
    for delivery in cargo.filter(it => it.port == port) {
      var trial = copy sailing, out = List<(Int, Int)>()
      trial.dig_out(delivery.id, edit out)
      if out.any(((id, _)) => id == top.id) { trapped.push(delivery.id) }
    }

    _ = sailing.call_at(port, cargo)
  }

  trapped.sorted()
}

// The column whose middle is nearest the aim, or the right one of two that are as near.
fn nearest_column(pose: Pose, length: Int, columns: Int) -> Int {
  aim = pose.trolley + pose.swing + pose.velocity * 3 / 10
  starts = List.filled_by(columns - length + 1, column => Int(column))
  starts.min_by(column => ((column * 1000 + length * 500 - aim).abs(), -column)) else 0
}

fn expect_alike(hold: Hold, grid: Grid) {
  expect hold.stowed.sum(box => Int(box.container.length)) == grid.cells.size
  for box in hold.stowed {
    for column in box.column..box.column + box.container.length {
      expect grid.cells.get((column, box.tier)) == box.container.id
    }

    expect box.is_propped == not grid.holds_up(box.column, box.container.length, box.tier)
  }
}

type CargoSize = Int where 0 <= it <= 30

// The drops come from a seed, since a generated list would seldom be long enough to fill a hold.
test "a whole game agrees with a grid of cells" (
  columns: Columns,
  tiers: Tiers,
  size: CargoSize,
  seed: u32,
) {
  var rng = random.new(Int(seed))
  var cargo = List<Container>()
  for id in 0..size {
    length = [1, 1, 1, 2, 2, 3, 4][rng.below(7)]
    cargo.push(Container { id, port: Port.all[rng.below(5)], length })
  }

  var loading = Loading(columns, tiers, cargo), grid = Grid { columns, tiers }
  var next = 0, penalties = 0
  while next < cargo.size {
    container = cargo[next]
    pose = Pose {
      trolley: rng.below(columns * 1000),
      swing: rng.below(2001) - 1000,
      velocity: rng.below(8001) - 4000,
    }

    box = loading.preview(pose)?.box else panic("a container is waiting")
    (told, trapped) = (forecast(loading, box), trapped_by(box, loading.hold))
    before = bill_for(loading).total()
    _ = loading.release(pose)

    column = nearest_column(pose, container.length, columns)
    var stranded = 0
    if grid.accepts(column, container.length) {
      grid.put(container, column)
      expect trapped.map(it => it.container.id).sorted() == grid.trapped_under(container, cargo)
      next += 1
      while next < cargo.size and not grid.has_room(cargo[next].length) {
        (next, stranded, penalties) = (next + 1, stranded + 1, penalties + 400)
      }
    } else {
      penalties += 50
    }

    expect_alike(loading.hold, grid)
    expect loading.waiting == cargo[next..]
    expect bill_for(loading).total() == penalties + 100 * grid.all_lifts(cargo).size
    expect told.cost == bill_for(loading).total() - before and told.stranded == stranded
  }

  (calls, lifts) = (calls_of(loading.hold), grid.all_lifts(cargo))
  for id in 0..size { expect lifts_of(id, calls) == lifts.count(it => it == id) }
  for call in calls {
    expect call.count(:lifted) == grid.call_at(call.port, cargo).size
    expect_alike(call.leaving, grid)
  }
}

// The grid, the place in the cargo of the container on the crane, and the ids of those ashore.
data Quay { grid: Grid, next: Int = 0, ashore: List<Int> = [] }

fn Quay.with_stow(self, column: Int, cargo: [Container]) -> Quay {
  var quay = copy self
  quay.grid.put(cargo[@next], column)
  quay.next += 1
  while quay.next < cargo.size and not quay.grid.has_room(cargo[quay.next].length) {
    quay.ashore.push(quay.next)
    quay.next += 1
  }

  quay
}

fn Quay.fees(self, cargo: [Container]) -> Int {
  100 * @grid.all_lifts(cargo).size + 400 * @ashore.size
}

// The lowest fees that any way of finishing could come to.
fn Quay.lowest_fees(self, cargo: [Container]) -> Int {
  length = cargo.get(@next)?.length else return @fees(cargo)
  places = List
    .filled_by(@grid.columns - length + 1, column => Int(column))
    .filter(column => @grid.accepts(column, length))
  places.map(column => @with_stow(column, cargo).lowest_fees(cargo)).min() else panic("it has room")
}

test "a game with advice and undos agrees with a grid of cells" (tiers: Tiers, seed: u32) {
  var rng = random.new(Int(seed))
  var cargo = List<Container>()
  for id in 0..8 {
    cargo.push(Container { id, port: Port.all[rng.below(5)], length: rng.below(3) + 1 })
  }

  var play = Play(Loading(5, tiers, cargo)), quay = Quay { grid: Grid { columns: 5, tiers } }
  var earlier = List<Quay>(), fees_that_stay = 0, is_marked = false
  for _ in 0..25 {
    match rng.below(5) {
      0 => {
        expect play.can_undo() == not earlier.is_empty()
        quay = earlier.pop() else continue
        play = play.after(:undo) else panic("one is aboard")
        (fees_that_stay, is_marked) = (fees_that_stay + 50, false)
      }
      1 => {
        expect play.can_ask() == (quay.next < cargo.size and not is_marked)
        play = play.after(:ask(bosun.plan_for(play.loading))) else continue
        (fees_that_stay, is_marked) = (fees_that_stay + 25, true)
      }
      else => {
        length = cargo.get(quay.next)?.length else continue
        column = rng.below(5 - length + 1)
        play = play.after(:drop(column)) else panic("that column is in the hold")
        if quay.grid.accepts(column, length) {
          earlier.push(copy quay)
          (quay, is_marked) = (quay.with_stow(column, cargo), false)
        } else {
          fees_that_stay += 50
        }
      }
    }

    expect_alike(play.loading.hold, quay.grid)
    expect play.loading.waiting == cargo[quay.next..]
    expect play.loading.left_ashore.map(it => it.id) == quay.ashore
    expect play.bill().total() == quay.fees(cargo) + fees_that_stay
    expect (play.advice() is not none) == is_marked
    if play.advice() is some(advice) {
      expect quay.grid.accepts(advice.place.column, cargo[quay.next].length)
      if cargo.size - quay.next <= 3 {
        expect advice.figure == quay.lowest_fees(cargo) + fees_that_stay
      }
    }
  }
}
