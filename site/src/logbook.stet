// The player's best bill for each voyage.
import json { Json }
import ./charters { Booking, Route }
import ./rating { Stars }

pub data Best { total: Int, stars: Stars }
pub Best is Json

pub data Logbook { best: Map<Text, Best> = Map() }
pub Logbook is Json

pub fn Logbook.enter(edit self, key: Str, entry: Best) {
  // The entry is kept, with its own stars, exactly when it's the first or beats the record.
  spec record = (old @best).get(key)
  claim @best.get(key)
    == if record is some(best) and best.total <= entry.total { record } else { some(entry) }

  // No other voyage's record is changed or made up.
  claim every name: Text { name == key or @best.get(name) == (old @best).get(name) }

  // No record is ever lost, or replaced by a worse one.
  claim every name, before in old @best {
    @best.get(name) is some(now) and now.total <= before.total
  }

  if @best.get(key) is some(best) and best.total <= entry.total { return }
  @best[key] = entry
}

pub fn Logbook.best_for(self, booking: Booking) -> Best? { @best.get(try booking.record_key()) }

pub fn Logbook.first_unsailed(self) -> Route? {
  Route.all.first_where(route => @best_for(:route(route)) is none)
}

// A pair of braces that's still open. Any pair inside it is left empty, so nothing is read twice.
data Pair { name: Text?, inside: Text = "" }

// Every record that can be read in this text. Damage may have broken the JSON around a record, so
// each pair of braces is tried by itself, with the name that's before it.
pub fn readable_records(text: Str) -> Logbook {
  // If the name "best" is damaged, the text reads as an empty logbook.
  if json.try_decode<Logbook>(text) is some(whole) and not whole.best.is_empty() { return whole }

  var logbook = Logbook {}, opened = List<Pair>(), from = 0
  for at, byte in text.bytes {
    if byte != '{' and byte != '}' { continue }
    piece = text[from..at]
    from = at + 1
    if byte == '{' {
      if edit opened.last() is some(outer) { outer.inside.add(piece + `{}`) }
      opened.push(Pair { name: name_ending(piece) })
    } else if opened.pop() is some(pair) and pair.name is some(name) {
      logbook.enter(name, json.try_decode<Best>(`{` + pair.inside + piece + `}`) else continue)
    }
  }

  logbook
}

// The name in a text that ends with `"name":`.
fn name_ending(text: Str) -> Text? {
  unclosed = try (try text.trim().strip_suffix(":")).trim().strip_suffix(`"`)
  name = try unclosed.cut_last('"').1

  // If its first quote was lost, this has run back into whatever came before.
  if name.has(':') { none } else { name }
}
