// What's kept in the browser between visits.
import json { Json }
import storage
import ./logbook { Best, Logbook }

pub data Settings { has_slow_crane: Bool = false, is_muted: Bool = false }
Settings is Json

live settings_slot = storage.slot("settings", Settings {})
live logbook_slot = storage.slot("logbook", Logbook {})

pub live settings = @settings_slot.value
pub live logbook = @logbook_slot.value

pub fn record(key: Str, entry: Best) { @logbook_slot.change(it => it.enter(key, entry)) }
pub fn set_slow_crane(is_slow: Bool) { @settings_slot.change(it => it.has_slow_crane = is_slow) }
pub fn set_muted(is_muted: Bool) { @settings_slot.change(it => it.is_muted = is_muted) }
