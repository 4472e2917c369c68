// The state of the game, and everything that changes it.
import ./charters { Route }
import ./fall { Fall, retrieval_seconds }

// What the crane is doing. `since` is a time on its own clock.
pub type Hook = holding | dropping(fall: Fall, since: F64) | retrieving(fall: Fall, since: F64)

pub var charter = Route.maiden.charter()
pub var loading = @charter.start_loading()
pub var hook = Hook.holding

// How long the crane has been running.
pub var seconds = 0.0

pub live pose = @charter.motion().pose_at(@seconds, @charter.columns)

// Where the container would come down now. It's none unless the crane is holding one.
pub live preview = if @hook == :holding { @loading.preview(@pose) } else { none }

// The pose is the one that was last drawn, so a drop goes where the player saw that it would.
pub fn drop() {
  landing = @preview else return
  @hook = :dropping(Fall { pose: @pose, landing, tiers: @charter.tiers }, @seconds)
}

task run_crane {
  var last_frame = await Window.next_frame()
  loop {
    now = await Window.next_frame()

    // A hidden tab gets no frames, so a long gap counts as a short one.
    advance(min(now - last_frame, 100.0) / 1000.0)
    last_frame = now
  }
}

fn advance(elapsed: F64) {
  @seconds += elapsed
  match @hook {
    :dropping(fall, since) if @seconds - since >= fall.seconds() => land(fall)
    :retrieving(_, since) if @seconds - since >= retrieval_seconds => @hook = :holding
    else => {}
  }
}

fn land(take fall: Fall) {
  _ = @loading.release(fall.pose)
  @hook = if fall.landing.fit == :firm { :holding } else { :retrieving(fall, @seconds) }
}
