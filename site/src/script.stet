// The voyage as a list of beats to play, in each of which the ship sails or the crew moves one
// container. The rules have already decided what moves, and this only puts it in order.
import ./blocking { Fate }
import ./cargo { Container, Port }
import ./hold { Stowed }
import ./layout { Spot, spot_of }
import ./voyage { Call }
import ./yard { Parked, lorry_spot, shelve }

pub type Job = lift_aside | deliver | put_back

// The crew takes one container from one spot to another.
pub data Transfer { job: Job, container: Container, from: Spot, to: Spot }

pub type Act = sail | transfer(Transfer) | cast_off

pub table seconds_for(act: Act) -> F64 {
  :sail        => 2.8
  :transfer(_) => 1.25
  :cast_off    => 1.0
}

pub data Beat {
  port: Port,
  act: Act,
  // These two leave out the container that's being moved.
  aboard: List<Stowed>,
  parked: List<Parked>,
  // How many containers have been lifted aside at this port so far, including this beat's.
  lifts: Int,
}

pub fn script_for(calls: [Call]) -> List<Beat> {
  claim never panics

  calls.flat_map(call => beats_at(call))
}

// The containers that these beats move for this job, in order.
spec fn moved(beats: [Beat], job: Job) -> [Container] {
  beats.flat_map(beat => if beat.act is :transfer(transfer) and transfer.job == job {
    [transfer.container]
  } else {
    []
  })
}

// The containers among these that have this fate.
spec fn fated(boxes: [(Stowed, Fate)], fate: Fate) -> [Container] {
  boxes.filter(it => it.1 == fate).map(it => it.0.container)
}

// Whether this container is still aboard when the ship leaves.
spec fn sails_on(call: Call, container: Container) -> Bool {
  any box in call.leaving.stowed { box.container == container }
}

fn beats_at(call: Call) -> List<Beat> {
  claim never panics

  // The crew is shown moving just what the rules move, once each, and putting back all it lifts.
  spec all = with_fates(call)
  claim is_permutation(moved(result, :lift_aside), fated(all, :lifted))
  claim is_permutation(moved(result, :deliver), fated(all, :delivered))
  claim moved(result, :put_back) == moved(result, :lift_aside).reversed()

  // The top bar charges a beat's lifts to the port that it names.
  claim every beat in result { beat.port == call.port }

  // The fees that are counted up end at those on the bill.
  claim result.last()?.lifts == some(call.count(:lifted))

  columns = call.arriving.columns
  var beat = Beat {
    port: call.port,
    act: :sail,
    aboard: call.arriving.stowed,
    parked: [],
    lifts: 0,
  }

  var beats: List<Beat> = [beat]

  order = out_from_the_top(call)
  for done, (box, fate) in order {
    invariant moved(beats, :lift_aside) == fated(order[..done], :lifted)
    invariant moved(beats, :deliver) == fated(order[..done], :delivered)
    invariant moved(beats, :put_back).is_empty()
    invariant beat.parked.map(it => it.container) == moved(beats, :lift_aside)
    invariant beat.lifts == beat.parked.size
    invariant every it in beat.parked { sails_on(call, it.container) }

    is_lift = fate == :lifted
    to = if is_lift { shelve(beat.parked, box.container, columns) } else { lorry_spot(columns) }
    job: Job = if is_lift { :lift_aside } else { :deliver }
    beat.act = :transfer(Transfer { job, container: box.container, from: spot_of(box), to })
    beat.aboard.retain(other => other.container.id != box.container.id)
    if is_lift { beat.lifts += 1 }
    beats.push(beat)
    if is_lift {
      beat.parked.push(Parked { container: box.container, spot: to })
    }
  }

  // The last to come out is the first to go back.
  spec dug = beats
  while beat.parked.pop() is some(Parked { container, spot }) {
    invariant every it in beat.parked { sails_on(call, it.container) }
    invariant moved(beats, :lift_aside) == moved(dug, :lift_aside)
      and moved(beats, :deliver) == moved(dug, :deliver)
    invariant beat.parked.map(it => it.container) + moved(beats, :put_back).reversed()
      == moved(dug, :lift_aside)

    box = call.leaving.stowed.first_where(it => it.container.id == container.id)
      else panic("a lifted container stays aboard")
    beat.act = :transfer(Transfer { job: :put_back, container, from: spot, to: spot_of(box) })
    beats.push(beat)
    beat.aboard.push(box)
  }

  beats.push(Beat { ..beat, act: :cast_off })
  beats
}

// The containers that have to come out, with the highest first.
fn out_from_the_top(call: Call) -> List<(Stowed, Fate)> {
  spec all = with_fates(call)
  claim every it in result { it.1 != :stays }
  claim every it in result { it.1 == :delivered or sails_on(call, it.0.container) }
  claim is_permutation(fated(result, :lifted), fated(all, :lifted))
  claim is_permutation(fated(result, :delivered), fated(all, :delivered))
  claim fated(result, :lifted).size == call.count(:lifted)

  boxes = with_fates(call)
  prove every i, it in boxes { it.1 == :delivered or sails_on(call, it.0.container) } by {
    prove it.0 == call.arriving.stowed[i] and it.1 == call.fates[i]
  }

  in_order = boxes.filter(it => it.1 != :stays).sorted_by(it => -Int(it.0.tier))

  // Leaving out those that stay, and sorting the rest, loses no lift and no delivery.
  proof sorting_loses_none(boxes, in_order, :lifted)
  proof sorting_loses_none(boxes, in_order, :delivered)

  // There's one of these for each lift on the bill.
  proof fated_counts_fates(boxes, :lifted)
  in_order
}

fn with_fates(call: Call) -> List<(Stowed, Fate)> {
  claim result.map(it => it.0) == call.arriving.stowed and result.map(it => it.1) == call.fates

  List.filled_by(call.fates.size, at => (call.arriving.stowed[at], call.fates[at]))
}

proof fn sorting_loses_none(boxes: [(Stowed, Fate)], in_order: [(Stowed, Fate)], fate: Fate) {
  spec unsorted = boxes.filter(it => it.1 != :stays)

  require is_permutation(in_order, unsorted) and fate != :stays

  claim is_permutation(fated(in_order, fate), fated(boxes, fate))

  // The two lists stay permutations of each other through each half of `fated`.
  permutation_filter(in_order, unsorted, it => it.1 == fate)
  permutation_map(
    in_order.filter(it => it.1 == fate),
    boxes.filter(it => it.1 == fate),
    it => it.0.container,
  )
}

proof fn fated_counts_fates(boxes: [(Stowed, Fate)], fate: Fate) {
  claim fated(boxes, fate).size == boxes.map(it => it.1).count(it => it == fate)
}
