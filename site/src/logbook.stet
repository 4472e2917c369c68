// The player's best bill for each voyage.
import json { Json }
import ./charters { Charter, Route }
import ./rating { Stars }

pub data Best { total: Int, stars: Stars }

pub data Logbook { best: Map<Text, Best> = Map() }
pub Logbook is Json

pub fn Logbook.enter(edit self, key: Str, entry: Best) {
  claim @best.get(key) is some(kept) and kept.total <= entry.total

  // No record is ever lost, or replaced by a worse one.
  claim every name, before in old @best {
    @best.get(name) is some(now) and now.total <= before.total
  }

  if @best.get(key) is some(best) and best.total <= entry.total { return }
  @best[key] = entry
}

pub fn Logbook.best_for(self, charter: Charter) -> Best? { @best.get(try charter.record_key) }

pub fn Logbook.first_unsailed(self) -> Route? {
  Route.all.first_where(route => not @best.has(route.name))
}
