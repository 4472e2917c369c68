// Back and Forward may return to a page that the browser has kept, with its vars as they were left.
import browser
import ./saved_game

// The saved game changed while this page was away, so it mustn't be played on, and is reloading.
pub var is_out_of_date = false

var game_when_left: Text? = none

task reload_if_out_of_date {
  window.on_pagehide(_ => @game_when_left = saved_game.stored_text())
  window.on_pageshow(event => {
    if event.persisted and saved_game.stored_text() != @game_when_left { @is_out_of_date = true }

    // It may have been left again before an earlier reload came.
    if @is_out_of_date { window.location.reload() }
  })
}
