// What's kept in the browser between visits.
import json { Json }
import page
import storage
import widgets/toasts
import ./charters { Booking }
import ./logbook { Best, Logbook, readable_records }
import ./play { Move }
import ./progress { LastMove, Progress, last_move }

pub data Settings { has_slow_crane: Bool = false, is_muted: Bool = false }
Settings is Json

const logbook_key = "logbook"

live settings_slot = storage.slot("settings", Settings {})
live logbook_slot = storage.slot(logbook_key, Logbook {}, from_text: logbook_in)

pub live settings = @settings_slot.value
pub live logbook = @logbook_slot.value

pub fn set_slow_crane(is_slow: Bool) { @settings_slot.change(it => it.has_slow_crane = is_slow) }
pub fn set_muted(is_muted: Bool) { @settings_slot.change(it => it.is_muted = is_muted) }

pub fn record(key: Str, entry: Best) {
  mend_logbook()
  @logbook_slot.change(it => it.enter(key, entry))
}

fn logbook_in(text: Str) -> Logbook? { readable_records(text) }

// The damaged text that the player has been told of, which stays if there's no room to mend it.
var damage_told: Text? = none

task check_logbook { mend_logbook() }

// Sets a damaged logbook's text aside, and leaves just the records that can be read in its place.
fn mend_logbook() {
  text = Storage.get(:local, logbook_key) else return
  readable = readable_records(text)
  if json.try_decode<Logbook>(text) == readable { return }

  if Storage.set(:local, "{logbook_key}.unread", text) {
    _ = Storage.set_if_unchanged(:local, logbook_key, text, json.encode(readable))
  }

  if @damage_told == text { return }
  @damage_told = text
  if readable.best.is_empty() {
    return warn("None of your logbook could be read, so it starts afresh.")
  }

  warn("A record in your logbook couldn't be read. All that could be read are kept.")
}

// The game isn't in a slot, since a slot is the same in every tab and each plays its own game.
const game_key = "game"

// The saved game that this tab wrote or took up. Any other text under the key is another tab's.
var own_game: Text? = none
var has_failed_to_save = false

// Every save has a new stamp, so this is never the same after one as it was before.
pub fn game_text() -> Text? { Storage.get(:local, game_key) }

pub fn keep_game(booking: Booking, moves: [Move]) {
  text = json.encode(Progress { booking, moves, stamp: page.uuid() })
  is_saved = Storage.set(:local, game_key, text)
  if is_saved {
    @own_game = text
  } else if not @has_failed_to_save {
    toasts.show("This browser can't save your game, but you can play on.", kind: :warning)
  }

  @has_failed_to_save = not is_saved
}

pub fn forget_game() {
  text = @own_game.take() else return
  if game_text() == text { _ = Storage.set(:local, game_key, none) }
}

// Makes the saved game this tab's. One that can't be played on is dropped, and the player is told.
pub fn take_up_game() -> (Progress, LastMove)? {
  text = try game_text()
  @own_game = text
  progress = json.try_decode<Progress>(text) else {
    refuse_game("what was saved can't be read")
    return none
  }

  // No link could name any other voyage.
  if not progress.booking.is_offered() {
    refuse_game("what was saved doesn't follow the rules")
    return none
  }

  last = last_move(progress.booking.charter().start_loading(), progress.moves) else {
    refuse_game("what was saved doesn't follow the rules")
    return none
  }

  (progress, last)
}

fn refuse_game(reason: Str) {
  forget_game()
  warn("Your game couldn't be restored, because {reason}.")
}

// This is said just once, so it stays until it's dismissed.
fn warn(text: Str) { toasts.show(text, kind: :warning, duration: 0s) }
