// The state of the ship that's being loaded, and the clock that drives the page.
import ./bill { bill_for }
import ./bosun
import ./charters { Charter, Route }
import ./fall { Fall, retrieval_seconds }
import ./layout { crane_x }
import ./logbook { Best }
import ./panels
import ./play { Move, Play }
import ./playback
import ./rating { stars_for }
import ./remarks
import ./saved_game
import ./saved_logbook
import ./script { script_for }
import ./settings
import ./sound
import ./voyage { calls_of }

// What the crane is doing. `since` is a time on its own clock.
pub type Hook = holding | dropping(fall: Fall, since: F64) | retrieving(fall: Fall, since: F64)

pub var charter = (saved_logbook.current.first_unsailed() else Route.maiden).charter()
pub live booking = @charter.booking
var play = Play(@charter.start_loading())
pub live loading = @play.loading

// This is true while the hold shows the bosun's stow, which earns the player nothing.
pub var is_bosuns = false

// Each move, until the game is over or given up. A drop is here from its release.
var moves: List<Move> = []
pub live is_under_way = not @moves.is_empty()

// How many times a voyage has been started, since starting over may change nothing else.
pub var starts = 0

pub var hook = Hook.holding
pub var remark: Text = remarks.opening

// The voyage and its bill, if the ship sailed with what's aboard now.
pub live calls = calls_of(@loading.hold)
pub live bill = @play.bill()

live bosuns_stow = bosun.stow(@charter.start_loading())
pub live par = bill_for(@bosuns_stow).total()

// A container that's falling lands where it's shown to, and she only sails once she's loaded.
tested claim if @hook is :dropping(fall, _) { @loading.preview(fall.pose) == fall.landing }
tested claim if playback.has_sailed { @loading.is_finished() }

// How long the crane has been running.
pub var seconds = 0.0

pub live pose = @charter.motion().pose_at(@seconds, @charter.columns)

// Where the container would come down now. It's none unless the crane is holding one.
pub live preview = if @hook == :holding { @loading.preview(@pose) } else { none }

// The helps wait for the crane to be at rest, and end when she sails.
live takes_help = @hook == :holding and panels.current is none and not playback.has_sailed
pub live can_ask = @takes_help and @play.can_ask()
pub live can_undo = @takes_help and @play.can_undo()
pub live advice = @play.advice()

pub fn resume_saved_game() {
  (progress, last) = saved_game.take_up() else return
  @charter = progress.booking.charter()
  @moves = progress.moves
  @play = last.before
  settle(last.move)
}

// After this, the game is no longer under way, and a reload doesn't bring it back.
pub fn end() {
  @moves = []
  saved_game.forget()
}

// This asks nothing, so a control calls `controls.start_asking_first` in its place.
pub fn start_at_once(take chosen: Charter) {
  if @is_under_way { panic("a game under way has to be given up first") }
  panels.close()
  playback.stop()
  @play = Play(chosen.start_loading())
  @charter = chosen
  @starts += 1
  @is_bosuns = false
  @hook = :holding
  @remark = remarks.opening
  @seconds = 0.0
}

pub fn show_bosuns_stow() {
  start_at_once(@charter)
  @play = Play(@bosuns_stow)
  @is_bosuns = true
  @remark = "This is how the bosun would stow her."
}

// The pose is the one that was last drawn, so a drop goes where the player saw that it would.
pub fn drop() {
  landing = @preview else return
  @hook = :dropping(Fall { pose: @pose, landing, tiers: @charter.tiers }, @seconds)

  // It's saved before it lands, so that a reload can't take it back.
  save(:drop(landing.box.column))
  sound.play(:release)
}

pub fn ask_bosun() {
  if @can_ask { take_help(:ask(bosun.plan_for(@loading))) }
}

pub fn undo() {
  if @can_undo { take_help(:undo) }
}

fn take_help(move: Move) {
  settle(move)
  save(move)
}

fn save(take move: Move) {
  @moves.push(move)
  saved_game.keep(@booking, @moves)
}

pub fn set_sail() {
  if not @loading.is_finished() { return }
  playback.start(script_for(@calls), crane_x(@pose.trolley))
  sound.play(:horn)
}

task run_clock {
  run while panels.current is none

  var last_frame = await Window.next_frame()
  loop {
    now = await Window.next_frame()

    // A hidden tab gets no frames, so a long gap counts as a short one.
    elapsed = min(now - last_frame, 100.0) / 1000.0
    if playback.has_sailed { playback.advance(elapsed) } else { run_crane(elapsed) }
    last_frame = now
  }
}

fn run_crane(elapsed: F64) {
  // A slow crane gives more time to aim, but there's no reason to wait longer for a fall.
  is_slow = settings.has_slow_crane and @hook == :holding
  @seconds += if is_slow { elapsed / 2.0 } else { elapsed }
  match @hook {
    :dropping(fall, since) if @seconds - since >= fall.seconds() => land(fall)
    :retrieving(_, since) if @seconds - since >= retrieval_seconds => @hook = :holding
    else => {}
  }
}

fn land(take fall: Fall) {
  before = @bill
  settle(:drop(fall.landing.box.column))
  if fall.landing.fit != :firm {
    @hook = :retrieving(fall, @seconds)
    return sound.play(:bad_drop)
  }

  @hook = :holding
  sound.play(if @bill == before { :clean_stow } else { :costly_stow })
}

// Puts a move into effect.
fn settle(move: Move) {
  next = @play.after(move) else panic("only a move that can be made is offered")
  @remark = remarks.on_move(move, @play, next)
  @play = next
  if @loading.is_finished() { keep_record() }
}

// The bill is settled by the last drop, so it's kept even if the voyage is never watched.
fn keep_record() {
  key = @booking.record_key() else return
  saved_logbook.record(key, Best { total: @bill.total(), stars: stars_for(@bill.total(), @par) })
}
