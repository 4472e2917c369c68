// The state of the voyage that's being watched.
import ./cargo { Container, Port }
import ./layout { eased }
import ./script { Beat, seconds_for }
import ./sound

const fast_rate = 3.5

// This is empty until the ship sails.
var beats: List<Beat> = []
var at = 0
var seconds_into_beat = 0.0

pub var is_paused = false
pub var is_fast = false

// The x at which the home port's crane was left.
var home_crane_x = 0.0

pub live beat = @beats.get(@at)
pub live has_sailed = @beat is not none

// How much of the current beat has been played, from 0 to 1.
pub live share = if @beat is some(beat) { @seconds_into_beat / seconds_for(beat.act) } else { 0.0 }
pub live is_over = @at == @beats.size - 1 and @share >= 1.0

// Where the ship is, counting in ports from 0 at home. It has a fraction while she's at sea.
pub live position = match @beat {
  some(beat) if beat.act == :sail => F64(Int(beat.port)) + eased(@share, 0.0, 1.0)
  some(beat) => F64(beat.port.number())
  none => 0.0
}

// The container that was delivered in the beat before this one, whose lorry is now driving off.
pub live just_delivered: Container? = match @beats.get(@at - 1)?.act {
  some(:transfer(transfer)) if transfer.job == :deliver => transfer.container
  else => none
}

// Where the crane at this berth stood when the beat began. It's none if it hasn't yet been used.
pub fn crane_x(berth: Int) -> F64? {
  if berth == 0 { return @home_crane_x }
  for earlier in reverse @beats[..@at] {
    if earlier.port.number() == berth and earlier.act is :transfer(transfer) {
      return transfer.to.x
    }
  }

  none
}

// How many containers have been lifted aside at this port so far.
pub fn lifts_at(port: Port) -> Int {
  @beats[..min(@at + 1, @beats.size)].last_where(it => it.port == port)?.lifts else 0
}

pub fn start(take script: List<Beat>, crane_at: F64) {
  @beats = script
  @home_crane_x = crane_at
  @at = 0
  @seconds_into_beat = 0.0
  @is_paused = false
}

pub fn stop() { start([], 0.0) }
pub fn toggle_pause() { @is_paused = not @is_paused }
pub fn toggle_speed() { @is_fast = not @is_fast }

pub fn skip_to_end() {
  last = @beats.last() else return
  @at = @beats.size - 1
  @seconds_into_beat = seconds_for(last.act)
}

pub fn advance(elapsed: F64) {
  if @is_paused or @is_over { return }
  length = seconds_for(@beat?.act else return)
  @seconds_into_beat += elapsed * (if @is_fast { fast_rate } else { 1.0 })
  if @seconds_into_beat < length { return }
  if @at == @beats.size - 1 { return skip_to_end() }
  @seconds_into_beat -= length
  @at += 1
  if @just_delivered is not none { sound.play(:delivery) }
  if @beat?.act is some(:transfer(transfer)) and transfer.job == :lift_aside { sound.play(:charge) }
}
