// The game that the browser keeps, and whether it's this tab's. It isn't in a slot, since a slot is
// the same in every tab and each plays its own game.
import json
import page
import widgets/toasts
import ./charters { Booking }
import ./play { Move }
import ./progress { LastMove, Progress, last_move }
import ./warning { warn }

const game_key = "game"

// The saved game that this tab wrote or took up. Any other text under the key is another tab's.
var own_game: Text? = none
var has_failed_to_save = false

// Every save has a new stamp, so this is never the same after one as it was before.
pub fn stored_text() -> Text? { Storage.get(:local, game_key) }

pub fn keep(booking: Booking, moves: [Move]) {
  text = json.encode(Progress { booking, moves, stamp: page.uuid() })
  is_saved = Storage.set(:local, game_key, text)
  if is_saved {
    @own_game = text
  } else if not @has_failed_to_save {
    toasts.show("This browser can't save your game, but you can play on.", kind: :warning)
  }

  @has_failed_to_save = not is_saved
}

pub fn forget() {
  text = @own_game.take() else return
  if stored_text() == text { _ = Storage.set(:local, game_key, none) }
}

// Makes the saved game this tab's. One that can't be played on is dropped, and the player is told.
pub fn take_up() -> (Progress, LastMove)? {
  text = try stored_text()
  @own_game = text
  progress = json.try_decode<Progress>(text) else {
    refuse("what was saved can't be read")
    return none
  }

  last = played_back(progress) else {
    refuse("what was saved doesn't follow the rules")
    return none
  }

  (progress, last)
}

// It's none if its Surprise Cargo couldn't have been drawn, or its moves couldn't have been made.
fn played_back(progress: Progress) -> LastMove? {
  if not progress.booking.is_offered() { return none }
  last_move(progress.booking.charter().start_loading(), progress.moves)
}

fn refuse(reason: Str) {
  forget()
  warn("Your game couldn't be restored, because {reason}.")
}
