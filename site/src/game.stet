// The state of the game, and everything that changes it.
import ./charters { Route }

pub var charter = Route.maiden.charter()
pub var loading = @charter.start_loading()

// How long the crane has been running.
var seconds = 0.0

pub live pose = @charter.motion().pose_at(@seconds, @charter.columns)

task run_crane {
  var last_frame = await Window.next_frame()
  loop {
    now = await Window.next_frame()

    // A hidden tab gets no frames, so a long gap counts as a short one.
    @seconds += min(now - last_frame, 100.0) / 1000.0
    last_frame = now
  }
}
