// The state of the ship that's being loaded, and the clock that drives the page.
import ./bill { bill_for }
import ./bosun
import ./charters { Charter, Route }
import ./crane { Pose }
import ./fall { Fall, retrieval_seconds }
import ./hold { Column }
import ./layout { crane_x }
import ./logbook { Best }
import ./panels
import ./playback
import ./rating { stars_for }
import ./remarks
import ./saved
import ./script { script_for }
import ./sound
import ./voyage { calls_of }

// What the crane is doing. `since` is a time on its own clock.
pub type Hook = holding | dropping(fall: Fall, since: F64) | retrieving(fall: Fall, since: F64)

pub var charter = (saved.logbook.first_unsailed() else Route.maiden).charter()
pub var loading = @charter.start_loading()

// This is true while the hold shows the bosun's stow, which earns the player nothing.
pub var is_bosuns = false

// The column of each drop, from its release until the game is over or given up.
var drops: List<Column> = []
pub live is_under_way = not @drops.is_empty()

// How many times a voyage has been started, since starting over may change nothing else.
pub var starts = 0

pub var hook = Hook.holding
pub var remark: Text = remarks.opening

// The voyage and its bill, if the ship sailed with what's aboard now.
pub live calls = calls_of(@loading.hold)
pub live bill = bill_for(@loading)

live bosuns_stow = bosun.stow(@charter.start_loading())
pub live par = bill_for(@bosuns_stow).total()

// A container that's falling lands where it's shown to, and she only sails once she's loaded.
tested claim if @hook is :dropping(fall, _) { @loading.preview(fall.pose) == fall.landing }
tested claim if playback.has_sailed { @loading.is_finished() }

// How long the crane has been running.
pub var seconds = 0.0

pub live pose = @charter.motion().pose_at(@seconds, @charter.columns)

// Where the container would come down now. It's none unless the crane is holding one.
pub live preview = if @hook == :holding { @loading.preview(@pose) } else { none }

task resume_saved_game {
  (progress, last) = saved.take_up_game() else return
  @charter = progress.booking.charter()
  @drops = progress.drops
  @loading = last.before
  settle(last.pose)
}

// After this, the game is no longer under way, and a reload doesn't bring it back.
pub fn end() {
  @drops = []
  saved.forget_game()
}

pub fn start(take chosen: Charter) {
  if @is_under_way { panic("a game under way has to be given up first") }
  panels.close()
  playback.stop()
  @loading = chosen.start_loading()
  @charter = chosen
  @starts += 1
  @is_bosuns = false
  @hook = :holding
  @remark = remarks.opening
  @seconds = 0.0
}

pub fn show_bosuns_stow() {
  start(@charter)
  @loading = @bosuns_stow
  @is_bosuns = true
  @remark = "This is how the bosun would stow her."
}

// The pose is the one that was last drawn, so a drop goes where the player saw that it would.
pub fn drop() {
  landing = @preview else return
  @hook = :dropping(Fall { pose: @pose, landing, tiers: @charter.tiers }, @seconds)

  // It's saved before it lands, so that a reload can't take it back.
  @drops.push(landing.box.column)
  saved.keep_game(@charter.booking, @drops)
  sound.play(:release)
}

pub fn set_sail() {
  if not @loading.is_finished() { return }
  playback.start(script_for(@calls), crane_x(@pose.trolley))
  sound.play(:horn)
}

task run_clock {
  run while panels.current is none

  var last_frame = await Window.next_frame()
  loop {
    now = await Window.next_frame()

    // A hidden tab gets no frames, so a long gap counts as a short one.
    elapsed = min(now - last_frame, 100.0) / 1000.0
    if playback.has_sailed { playback.advance(elapsed) } else { run_crane(elapsed) }
    last_frame = now
  }
}

fn run_crane(elapsed: F64) {
  // A slow crane gives more time to aim, but there's no reason to wait longer for a fall.
  is_slow = saved.settings.has_slow_crane and @hook == :holding
  @seconds += if is_slow { elapsed / 2.0 } else { elapsed }
  match @hook {
    :dropping(fall, since) if @seconds - since >= fall.seconds() => land(fall)
    :retrieving(_, since) if @seconds - since >= retrieval_seconds => @hook = :holding
    else => {}
  }
}

fn land(take fall: Fall) {
  before = @bill
  settle(fall.pose)
  if fall.landing.fit != :firm {
    @hook = :retrieving(fall, @seconds)
    return sound.play(:bad_drop)
  }

  @hook = :holding
  sound.play(if @bill == before { :clean_stow } else { :costly_stow })
}

// Puts a drop into effect.
fn settle(pose: Pose) {
  before = copy @loading
  landing = @loading.release(pose) else panic("a container was let go")
  @remark = remarks.on_drop(landing, before, @loading)
  if @loading.is_finished() { keep_record() }
}

// The bill is settled by the last drop, so it's kept even if the voyage is never watched.
fn keep_record() {
  key = @charter.record_key else return
  saved.record(key, Best { total: @bill.total(), stars: stars_for(@bill.total(), @par) })
}
