// The logbook that the browser keeps, and its repair.
import json
import storage
import ./logbook { Best, Logbook, readable_records }
import ./warning { warn }

const logbook_key = "logbook"

live slot = storage.slot(logbook_key, Logbook {}, from_text: logbook_in)
pub live current = @slot.value

pub fn record(key: Str, entry: Best) {
  mend_logbook()
  @slot.change(it => it.enter(key, entry))
}

fn logbook_in(text: Str) -> Logbook? { readable_records(text) }

// The damaged text that the player has been told of, which stays if there's no room to mend it.
var damage_told: Text? = none

task check_logbook { mend_logbook() }

// Sets a damaged logbook's text aside, and leaves just the records that can be read in its place.
fn mend_logbook() {
  text = Storage.get(:local, logbook_key) else return
  readable = readable_records(text)
  if json.try_decode<Logbook>(text) == readable { return }

  if Storage.set(:local, "{logbook_key}.unread", text) {
    _ = Storage.set_if_unchanged(:local, logbook_key, text, json.encode(readable))
  }

  if @damage_told == text { return }
  @damage_told = text
  if readable.best.is_empty() {
    return warn("None of your logbook could be read, so it starts afresh.")
  }

  warn("A record in your logbook couldn't be read. All that could be read are kept.")
}
