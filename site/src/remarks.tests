import random
import ./bill { bill_for }
import ./charters { Route }
import ./crane { Pose }

// The sum of the dollar amounts in a remark.
fn dollars_told(remark: Str) -> Int {
  remark.words().list().filter(word => word.starts_with("$")).sum(word => {
    word[1..].replace(",", "").replace(".", "").to_int() else panic("that isn't an amount")
  })
}

test "the fees that are told add up to the bill, drop by drop and port by port" (
  route: Route,
  seed: u32,
) {
  var rng = random.new(Int(seed)), loading = route.charter().start_loading()
  while not loading.is_finished() {
    before = copy loading
    pose = Pose { trolley: rng.below(route.columns * 1000), swing: 0, velocity: 0 }
    landing = loading.release(pose) else panic("a container is waiting")
    expect dollars_told(on_drop(landing, before, loading))
      == bill_for(loading).total() - bill_for(before).total()
  }

  expect calls_of(loading.hold).sum(call => dollars_told(on_call(call)))
    == 100 * bill_for(loading).lifts
}

fn last_remark(moves: [Move]) -> Text {
  var play = Play(Route.maiden.charter().start_loading()), remark = ""
  for move in moves {
    next = play.after(move) else panic("that move can't be made")
    (remark, play) = (on_move(move, play, next), next)
  }

  remark
}

test "advice and undos are told with their fees, and what they changed" {
  expect last_remark([:ask([0, 2, 0, 4, 2, 3, 2, 2, 5, 4])])
    == "The bosun has marked a place, for $25. His figure is $25."
  expect last_remark([:drop(0), :undo]) == "Undone for $50: the 5 is back on the crane."
  expect last_remark([:drop(3), :drop(1), :drop(1), :drop(3), :drop(5), :drop(1), :undo])
    == "Undone for $50: the 3 is back on the crane, with 2 fewer ashore."
}
