// What the main button does at each point in a game, as Space does too, and the ways to start one.
import ./charters { Charter }
import ./game
import ./panels
import ./playback

pub table Step | label: Str {
  drop         | "Drop"
  set_sail     | "Set sail"
  pause        | "Pause"
  resume       | "Resume"
  see_bill     | "See the bill"
}

pub live next_step: Step = if not game.loading.is_finished() {
  :drop
} else if not playback.has_sailed {
  :set_sail
} else if playback.is_over {
  :see_bill
} else if playback.is_paused {
  :resume
} else {
  :pause
}

pub fn take_step() {
  match @next_step {
    :drop => game.drop()
    :set_sail => game.set_sail()
    :pause | :resume => playback.toggle_pause()
    :see_bill => panels.open(:bill)
  }
}

task present_the_bill {
  run while playback.is_over

  game.end()
  panels.open(:bill)
}

// Starts this voyage with an empty hold, but asks first if that would lose a game.
pub fn start_asking_first(charter: Charter) {
  if game.is_under_way { return panels.open(:give_up(charter)) }
  game.start_at_once(charter)
  return_to_game()
}

// Goes back to the game under way if it's on this voyage.
pub fn play_on_or_start_asking_first(charter: Charter) {
  is_current = charter.booking.is_same_unless_surprise(game.booking)
  if game.is_under_way and is_current { return return_to_game() }
  start_asking_first(charter)
}

// The player has been asked, and has agreed.
pub fn give_up_and_start_at_once(charter: Charter) {
  game.end()
  game.start_at_once(charter)
  return_to_game()
}

// A dialog gives the focus back to whatever opened it, so this waits for that before it moves it.
pub action return_to_game() {
  restart if running

  panels.close()
  await next_draw()
  Window.focus("main-button")
}
