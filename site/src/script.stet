// The voyage as a list of beats to play, in each of which the ship sails or the crew moves one
// container. The rules have already decided what moves, and this only puts it in order.
import ./cargo { Container, Port }
import ./hold { Stowed }
import ./layout { Spot, spot_of }
import ./voyage { Call }
import ./yard { Parked, lorry_spot, shelve }

pub type Job = lift_aside | deliver | put_back
pub data Move { job: Job, container: Container, from: Spot, to: Spot }
pub type Act = sail | move(Move) | cast_off

pub table seconds_for(act: Act) -> F64 {
  :sail     => 2.8
  :move(_)  => 1.25
  :cast_off => 1.0
}

pub data Beat {
  port: Port,
  act: Act,
  // These two leave out the container that's being moved.
  aboard: List<Stowed>,
  parked: List<Parked>,
  // How many containers have been lifted aside at this port so far, including this beat's.
  lifts: Int,
}

pub fn script_for(calls: [Call]) -> List<Beat> { calls.flat_map(call => beats_at(call)) }

fn beats_at(call: Call) -> List<Beat> {
  columns = call.arriving.columns
  var beat = Beat {
    port: call.port,
    act: :sail,
    aboard: call.arriving.stowed,
    parked: [],
    lifts: 0,
  }

  var beats: List<Beat> = [beat]

  for at in moves_from_the_top(call) {
    box = call.arriving.stowed[at]
    is_lift = call.fates[at] == :lifted
    to = if is_lift { shelve(beat.parked, box.container, columns) } else { lorry_spot(columns) }
    job: Job = if is_lift { :lift_aside } else { :deliver }
    beat.act = :move(Move { job, container: box.container, from: spot_of(box), to })
    beat.aboard.retain(other => other.container.id != box.container.id)
    if is_lift { beat.lifts += 1 }
    beats.push(beat)
    if is_lift {
      beat.parked.push(Parked { container: box.container, spot: to })
    }
  }

  // The last to come out is the first to go back.
  while beat.parked.pop() is some(Parked { container, spot }) {
    box = call.leaving.stowed.first_where(it => it.container.id == container.id)
      else panic("a lifted container stays aboard")
    beat.act = :move(Move { job: :put_back, container, from: spot, to: spot_of(box) })
    beats.push(beat)
    beat.aboard.push(box)
  }

  beats.push(Beat { ..beat, act: :cast_off })
  beats
}

// The positions of the containers that have to come out, with the highest first.
fn moves_from_the_top(call: Call) -> List<Int> {
  List
    .filled_by(call.fates.size, at => Int(at))
    .filter(at => call.fates[at] != :stays)
    .sorted_by(at => -Int(call.arriving.stowed[at].tier))
}
