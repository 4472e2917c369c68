// The player's best bill for each voyage.
import json { Json }
import ./charters { Charter, Route }
import ./rating { Stars }

pub data Best { total: Int, stars: Stars }

pub data Logbook { best: Map<Text, Best> = Map() }
pub Logbook is Json

pub fn Logbook.enter(edit self, key: Str, entry: Best) {
  // The entry is kept, with its own stars, exactly when it's the first or beats the record.
  spec record = (old @best).get(key)
  claim @best.get(key)
    == if record is some(best) and best.total <= entry.total { record } else { some(entry) }

  // No other voyage's record is changed or made up.
  claim every name: Text { name == key or @best.get(name) == (old @best).get(name) }

  // No record is ever lost, or replaced by a worse one.
  claim every name, before in old @best {
    @best.get(name) is some(now) and now.total <= before.total
  }

  if @best.get(key) is some(best) and best.total <= entry.total { return }
  @best[key] = entry
}

pub fn Logbook.best_for(self, charter: Charter) -> Best? { @best.get(try charter.record_key) }

pub fn Logbook.first_unsailed(self) -> Route? {
  Route.all.first_where(route => not @best.has(route.name))
}
