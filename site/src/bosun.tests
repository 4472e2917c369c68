import random
import ./bill { bill_for }
import ./cargo { Length, Port }
import ./charters { Booking }
import ./plan { stowed_at }
import ./sketches { queue_of }

test "the bosun keeps room for a late port's cargo that's still to come" {
  cargo = queue_of([(1, 2), (1, 2), (5, 2), (4, 2)])
  expect bill_for(stow(Loading(4, 2, cargo))).total() == 0
}

test "the bosun pays for a lift that can't be avoided" {
  expect bill_for(stow(Loading(4, 2, queue_of([(1, 4), (2, 4)])))).total() == 100
}

test "the search remembers a later port's container under an earlier one's" {
  cargo = queue_of([(2, 4), (1, 4), (5, 4)])
  expect best_draft(Loading(4, 3, cargo)).cost == 200
}

test "a plan loads without a bad drop, and costs what the search said" (boxes: [(Port, Length)]) {
  count = min(boxes.size, 10)
  cargo = List.filled_by(count, id => Container { id, port: boxes[id].0, length: boxes[id].1 })
  stowed = stow(Loading(5, 3, cargo))
  expect stowed.is_finished() and stowed.bad_drops == 0
  expect bill_for(stowed).total() == best_draft(Loading(5, 3, cargo)).cost
}

// The loading after each firm drop that there is for the next container.
fn firm_drops(loading: Loading) -> List<Loading> {
  List.filled_by(loading.hold.columns, column => stowed_at(loading, column)).filter_map(it => it)
}

// Stows containers at random until no more than `left` are to load.
fn part_loaded(booking: Booking, seed: Int, left: Int) -> Loading {
  var rng = random.new(seed), loading = booking.charter().start_loading()
  while loading.waiting.size > left {
    choices = firm_drops(loading)
    loading = choices[rng.below(choices.size)]
  }

  loading
}

fn lowest_bill(loading: Loading) -> Int {
  if loading.is_finished() { return bill_for(loading).total() }
  firm_drops(loading).map(after => lowest_bill(after)).min() else panic("it has a place")
}

type Left = Int where 0 <= it <= 10

test "from any hold, a plan loads without a bad drop, and adds what the search said" (
  booking: Booking,
  seed: u32,
  left: Left,
) {
  loading = part_loaded(booking, seed, left)
  stowed = stow(loading)
  expect stowed.is_finished() and stowed.bad_drops == 0
  expect bill_for(stowed).total() == bill_for(loading).total() + best_draft(loading).cost
}

test "with three containers or fewer to load, no stow beats the bosun's" (
  booking: Booking,
  seed: u32,
) {
  loading = part_loaded(booking, seed, each(1..=3))
  expect bill_for(stow(loading)).total() == lowest_bill(loading)
}
