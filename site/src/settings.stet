// The player's settings, which the browser keeps between visits.
import json { Json }
import storage

data Settings { has_slow_crane: Bool = false, is_muted: Bool = false }
Settings is Json

live slot = storage.slot("settings", Settings {})

pub live has_slow_crane = @slot.value.has_slow_crane
pub live is_muted = @slot.value.is_muted

pub fn set_slow_crane(is_slow: Bool) { @slot.change(it => it.has_slow_crane = is_slow) }
pub fn set_muted(is_silent: Bool) { @slot.change(it => it.is_muted = is_silent) }
