import ./cargo { Length }
import ./carry { container_spot }
import ./hold { Hold }
import ./layout { cell_height, hanging_y, width_of }
import ./remarks
import ./sketches { container, hold_with }
import ./voyage { calls_of }

fn in_words(beat: Beat) -> Text {
  match beat.act {
    :sail => "sail"
    :transfer(transfer) => "{transfer.job.name} {transfer.container.id}"
    :cast_off => "cast off"
  }
}

test "the crew digs from the top, and puts things back in the opposite order" {
  hold = hold_with([(1, 1, 0), (5, 1, 2), (4, 3, 0), (2, 1, 2), (1, 1, 5)])
  beats = beats_at(calls_of(hold)[0])
  expect beats.map(beat => in_words(beat)).join(", ")
    == "sail, lift_aside 3, lift_aside 2, deliver 0, deliver 4, put_back 2, put_back 3, cast off"
  expect beats.map(beat => beat.lifts) == [0, 1, 2, 2, 2, 2, 2, 2]
  expect beats.map(beat => Int(beat.parked.size)) == [0, 0, 1, 2, 2, 1, 0, 0]
}

test "a port with no cargo has a call with no moves" {
  call = calls_of(hold_with([(2, 1, 0), (3, 1, 0)]))[0]
  expect beats_at(call).map(beat => in_words(beat)) == ["sail", "cast off"]
  expect remarks.on_call(call) == "Redcliff: nothing to deliver."
}

fn loaded(drops: [(Port, Length, u8)]) -> Hold {
  var hold = Hold(7, 6)
  for id, (port, length, column) in drops {
    _ = hold.load(container(port.number(), length, id: id), Int(column) % (8 - length))
  }

  hold
}

test "each call's beats end with the hold that the rules give" (drops: [(Port, Length, u8)]) {
  for call in calls_of(loaded(drops)) {
    last = beats_at(call).last() else panic("a call has beats")
    expect last.aboard.sorted_by(box => box.container.id) == call.leaving.stowed
    expect last.parked.is_empty() and last.lifts == call.count(:lifted)
  }
}

fn touches(container: Container, spot: Spot, box: Stowed) -> Bool {
  reach = (width_of(container.length) * spot.scale + width_of(box.container.length)) / 2.0
  (spot.x - spot_of(box).x).abs() < reach - 1.0
    and (spot.y - spot_of(box).y).abs() < cell_height - 1.0
}

test "no container is carried through one that's in the hold" (drops: [(Port, Length, u8)]) {
  start = Spot { x: 600.0, y: hanging_y(6) }
  for beat in script_for(calls_of(loaded(drops))) {
    :transfer(transfer) = beat.act else continue
    for step in 0..=50 {
      spot = container_spot(transfer, start, F64(step) / 50.0)
      expect not beat.aboard.any(box => touches(transfer.container, spot, box))
    }
  }
}

// Where each container is drawn in this beat, apart from the one that's being moved.
fn resting_spots(beat: Beat) -> Map<Int, Spot> {
  var spots = Map.of(beat.aboard, box => (box.container.id, spot_of(box)))
  for parked in beat.parked { spots[parked.container.id] = parked.spot }
  expect spots.size == beat.aboard.size + beat.parked.size
  spots
}

test "no container jumps, vanishes or shares a place, from one beat to the next" (
  drops: [(Port, Length, u8)],
) {
  hold = loaded(drops)
  var spots = Map.of(hold.stowed, box => (box.container.id, spot_of(box)))
  for beat in script_for(calls_of(hold)) {
    :transfer(transfer) = beat.act else {
      expect resting_spots(beat) == spots
      continue
    }

    expect spots.swap_remove(transfer.container.id) == transfer.from
    expect resting_spots(beat) == spots and not spots.values().has(transfer.to)
    expect (transfer.to == lorry_spot(7)) == (transfer.container.port == beat.port)
    if transfer.job != :deliver { spots[transfer.container.id] = transfer.to }
  }

  expect spots.is_empty()
}
