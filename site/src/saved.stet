// What's kept in the browser between visits.
import json { Json }
import page
import storage
import widgets/toasts
import ./charters { Booking }
import ./hold { Column }
import ./logbook { Best, Logbook }
import ./progress { LastDrop, Progress, last_drop }

pub data Settings { has_slow_crane: Bool = false, is_muted: Bool = false }
Settings is Json

live settings_slot = storage.slot("settings", Settings {})
live logbook_slot = storage.slot("logbook", Logbook {})

pub live settings = @settings_slot.value
pub live logbook = @logbook_slot.value

pub fn record(key: Str, entry: Best) { @logbook_slot.change(it => it.enter(key, entry)) }
pub fn set_slow_crane(is_slow: Bool) { @settings_slot.change(it => it.has_slow_crane = is_slow) }
pub fn set_muted(is_muted: Bool) { @settings_slot.change(it => it.is_muted = is_muted) }

// The game isn't in a slot, since a slot is the same in every tab and each plays its own game.
const game_key = "game"

// The saved game that this tab wrote or took up. Any other text under the key is another tab's.
var own_game: Text? = none
var has_failed_to_save = false

pub fn keep_game(booking: Booking, drops: [Column]) {
  text = json.encode(Progress { booking, drops, stamp: page.uuid() })
  is_saved = Storage.set(:local, game_key, text)
  if is_saved {
    @own_game = text
  } else if not @has_failed_to_save {
    toasts.show("This browser can't save your game, but you can play on.", kind: :warning)
  }

  @has_failed_to_save = not is_saved
}

pub fn forget_game() {
  text = @own_game.take() else return
  if Storage.get(:local, game_key) == text { _ = Storage.set(:local, game_key, none) }
}

// Makes the saved game this tab's. One that can't be played on is dropped, and the player is told.
pub fn take_up_game() -> (Progress, LastDrop)? {
  text = try Storage.get(:local, game_key)
  @own_game = text
  progress = json.try_decode<Progress>(text) else {
    refuse_game("what was saved can't be read")
    return none
  }

  last = last_drop(progress.booking.charter().start_loading(), progress.drops) else {
    refuse_game("what was saved doesn't follow the rules")
    return none
  }

  (progress, last)
}

fn refuse_game(reason: Str) {
  forget_game()
  warn("Your game couldn't be restored, because {reason}.")
}

// This is said just once, so it stays until it's dismissed.
fn warn(text: Str) { toasts.show(text, kind: :warning, duration: 0s) }
