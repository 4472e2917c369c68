// What's kept in the browser between visits.
import storage
import ./logbook { Best, Logbook }

live logbook_slot = storage.slot("logbook", Logbook {})

pub live logbook = @logbook_slot.value

pub fn record(key: Str, entry: Best) { @logbook_slot.change(it => it.enter(key, entry)) }
