import random
import ./bosun
import ./charters { Booking, Route }
import ./sketches { sketch }

fn played(route: Route, moves: [Move]) -> Play {
  var play = Play(route.charter().start_loading())
  for move in moves {
    play = play.after(move) else panic("that move can't be made")
  }

  play
}

fn drops(columns: [Column]) -> List<Move> { columns.map(column => Move.drop(column)) }

test "an undo takes a container's lifts and strandings off the bill, and costs $50" {
  stranding = played(:maiden, drops([3, 1, 1, 3, 5, 1]))
  expect stranding.bill() == Bill { lifts: 1, bad_drops: 0, left_ashore: 2 }

  undone = stranding.after(:undo) else panic("six are aboard")
  expect undone.loading == played(:maiden, drops([3, 1, 1, 3, 5])).loading
  expect undone.bill().total() == 50
}

test "an undo passes over bad drops, whose fees stay, and stops at an empty hold" {
  // The second drop overhangs, and the last two are over the top.
  once = played(:maiden, drops([0, 0, 1, 1, 1, 1, 1, 1]) + [:undo])
  expect sketch(once.loading.hold) == [".4....", ".1....", "544..."]
  expect once.bill() == Bill { lifts: 1, bad_drops: 3, left_ashore: 0, undos: 1 }

  empty = played(:maiden, drops([0, 0]) + [:undo])
  expect empty.bill().total() == 100 and empty.after(:undo) is none
}

// The model keeps just the columns of the drops that stand, and loads them afresh each time.
test "after any drops and undos, she's as if just the drops that stand had been made" (
  booking: Booking,
  seed: u32,
) {
  start = booking.charter().start_loading()
  var rng = random.new(Int(seed)), play = Play(start)
  var standing = List<Column>(), penalties = 0
  for _ in 0..60 {
    if rng.below(4) == 0 {
      expect (play.after(:undo) is none) == standing.is_empty()
      play = play.after(:undo) else continue
      _ = standing.pop()
      penalties += 50
    } else {
      column = rng.below(start.hold.columns)
      play = play.after(:drop(column)) else continue
      is_stowed = play.loading.hold.stowed.size > standing.size
      if is_stowed { standing.push(column) } else { penalties += 50 }
    }

    var afresh = copy start
    for column in standing { _ = afresh.release_at(column) else panic("it was made") }

    expect play.loading.hold == afresh.hold and play.loading.waiting == afresh.waiting
    expect play.loading.left_ashore == afresh.left_ashore
    expect play.bill().total() == bill_for(afresh).total() + penalties
  }
}

fn asked(play: Play) -> Play {
  play.after(:ask(bosun.plan_for(play.loading))) else panic("he can be asked")
}

fn advice_in(play: Play) -> Advice { play.advice() else panic("he has been asked") }

test "with an empty hold, the bosun's figure is par plus the fees so far" {
  route = each(Route.all)
  par = bill_for(bosun.stow(route.charter().start_loading())).total()
  expect advice_in(asked(played(route, []))).figure == par + 25
  expect advice_in(asked(played(route, [:drop(0), :undo]))).figure == par + 75
}

test "advice stands through a bad drop, and goes with a stow anywhere or an undo" {
  marked = asked(played(:bridges, drops([0, 3, 3, 5, 1, 5, 0, 4, 7])))
  place = advice_in(marked).place
  expect place.column == 4 and advice_in(marked).figure == 25
  expect marked.after(:ask(marked.plan)) is none
  expect marked.after(:drop(0))?.advice() == Advice { place, figure: 75 }
  for move in [Move.drop(4), :drop(1), :undo] {
    expect marked.after(move) is some(next) and next.advice() is none and next.can_ask()
  }
}

test "a plan is refused unless every drop is firm, and it loads her fully" {
  play = played(:maiden, drops([0, 1, 3, 1, 0, 4, 3, 3]))
  expect play.after(:ask([5, 0]))?.advice()?.figure == 125
  unsound: List<List<Column>> = [[], [5], [5, 0, 0], [5, 2], [5, 5]]
  for plan in unsound { expect play.after(:ask(plan)) is none }

  expect played(:maiden, drops([0, 1, 3, 1, 0, 4, 3, 3, 3, 0])).after(:ask([])) is none
}

test "he keeps his plan when a worse one is proposed, and takes up a better one" {
  start = drops([0, 1, 3, 1, 0, 4, 3])
  kept = played(:maiden, start + [:ask([3, 5, 0]), :drop(3), :ask([3, 0])])
  expect advice_in(kept).place.column == 5 and advice_in(kept).figure == 150

  bettered = played(:maiden, start + [:ask([3, 3, 0]), :drop(3), :ask([5, 0])])
  expect advice_in(bettered).place.column == 5 and advice_in(bettered).figure == 150
}

test "from any hold, the bosun keeps his word to a player who follows him and sometimes misses" {
  set_time_limit(120s)
  seed = each(0..12)
  var rng = random.new(seed), play = played(Route.all[seed % 6], [])
  for _ in 0..seed { play = play.after(:drop(rng.below(6))) else continue }

  // This is the lowest figure so far, plus the fees for advice and bad drops since it was given.
  var word = Int.max_value() - 25
  while not play.loading.is_finished() {
    play = asked(play)
    expect advice_in(play).figure <= word + 25
    word = advice_in(play).figure

    if play.after(:drop(rng.below(6))) is some(missed) and missed.advice() is some(advice) {
      (play, word) = (missed, word + 50)
      expect advice.figure == word
    }

    place = advice_in(play).place
    play = play.after(:drop(place.column)) else panic("his place can be hit")
    expect play.loading.hold.stowed.last() == place and play.bill().total() <= word
  }

  expect play.bill().total() == word
}
