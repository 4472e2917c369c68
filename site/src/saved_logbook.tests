import test_tabs { BrowserTab }
import ./charters { Route }
import ./player { costly_stow, drop_at, open_game, records, voyage_name, warnings }

with test_tabs

const some_were_lost = "A record in your logbook couldn't be read. All that could be read are kept."
const all_were_lost = "None of your logbook could be read, so it starts afresh."

fn open_with_logbook(text: Str) -> BrowserTab {
  tab = open_game()
  tab.store(:local, "logbook", text)
  tab.reload()
  tab
}

test "a damaged record costs no other, and the player is told once" {
  text = `{"best":{"maiden":{"total":0,"stars":3},"bridges":{"total":"x","stars":2}}}`
  tab = open_with_logbook(text)
  expect voyage_name(tab) == "Building Bridges" and warnings(tab) == [some_were_lost]
  expect records(tab) is (["Best $0", "Not sailed yet", ..], ["3 of 3 stars"])

  tab.reload()
  expect records(tab) is (["Best $0", "Not sailed yet", ..], ["3 of 3 stars"])
  expect warnings(tab) == [] and tab.stored(:local, "logbook.unread") == text
}

// What may stand where a record should be. The first three can be read.
table Entry    | text: Str {
  sound        | `{"total":150,"stars":2}`
  spaced       | ` { "stars": 2, "total": 150 } `
  from_a_later | `{"total":150,"stars":2,"crew":{"size":4}}`
  wrong_type   | `{"total":"x","stars":2}`
  nine_stars   | `{"total":150,"stars":9}`
  too_large    | `{"total":99999999999999999999,"stars":2}`
  no_stars     | `{"total":150}`
  null         | `null`
  missing      | ""
  not_json     | `{"total":1x0,"stars":2}`
  left_open    | `{"total":150,`
  never_opened | `"total":150,"stars":2}`
  stray_quote  | `{"total":"150,"stars":2}`
}

fn Entry.is_readable(self) -> Bool { self is :sound | :spaced | :from_a_later }

fn logbook_of(entries: [Entry], is_cut_short: Bool) -> Text {
  members = List.filled_by(entries.size, at => "\"{Route.all[at].name}\":{entries[at].text}")
  `{"best":{` + members.join(",") + (if is_cut_short { `,"gale":{"total":1` } else { "}}" })
}

test "whatever is wrong with the others, every record that can be read is kept" (
  entries: [Entry; 5],
  is_cut_short: Bool,
) {
  var expected = Logbook {}
  for at, entry in entries {
    if entry.is_readable() {
      expected.enter(Route.all[at].name, Best { total: 150, stars: 2 })
    }
  }

  expect readable_records(logbook_of(entries, is_cut_short)) == expected
}

test "each kind of damage is told once, and its text is kept" {
  set_time_limit(120s)
  entry = each(Entry.all)
  logbooks: List<(List<Entry>, Bool)> = [
    ([entry], false),
    ([entry, :sound], false),
    ([entry, entry], true),
  ]
  (entries, is_cut_short) = each(logbooks)
  text = logbook_of(entries, is_cut_short)
  tab = open_with_logbook(text)

  kept = entries.count(it => it.is_readable())
  is_whole = kept == entries.size and not is_cut_short
  told: List<Text> = if is_whole {
    []
  } else if kept == 0 {
    [all_were_lost]
  } else {
    [some_were_lost]
  }

  expect warnings(tab) == told
  expect voyage_name(tab) == Route.all[if entry.is_readable() { kept } else { 0 }].title
  expect tab.stored(:local, "logbook.unread") == if is_whole { none } else { some(text) }

  tab.reload()
  expect warnings(tab) == []
  for at, record in records(tab).0 {
    is_kept = entries.get(at)?.is_readable() else false
    no_best = if at == 7 { "New every time" } else { "Not sailed yet" }
    expect record == if is_kept { "Best $150" } else { no_best }
  }
}

test "records are kept even if the name of their list is damaged" {
  tab = open_with_logbook(`{"bxst":{"maiden":{"total":0,"stars":3}}}`)
  expect voyage_name(tab) == "Building Bridges" and warnings(tab).size == 1
}

test "a logbook that isn't one at all is told as that" {
  text = each("nonsense", "", "[]", `}{`, `{"best":7}`)
  tab = open_with_logbook(text)
  expect voyage_name(tab) == "Maiden Voyage" and warnings(tab) == [all_were_lost]
  expect tab.stored(:local, "logbook.unread") == text
}

test "a new record keeps those that can be read, whenever the logbook was damaged" {
  text = `{"best":{"gale":{"total":400,"stars":2},"bridges":7}}`
  tab = open_game()
  when = each("before it opened", "during the game", "unheard", "with no room to mend it")
  tab.store(:local, "logbook", text, is_heard: when != "unheard")
  tab.set_storage_full(when == "with no room to mend it")
  if when is "before it opened" | "with no room to mend it" { tab.reload() }
  if when != "unheard" { expect records(tab).0[5] == "Best $400" }

  tab.set_storage_full(false)
  drop_at(tab, costly_stow)
  expect warnings(tab) == [some_were_lost]
  tab.reload()
  expect records(tab).0 is ["Best $300", "Not sailed yet", _, _, _, "Best $400", ..]
  expect warnings(tab) == [] and tab.stored(:local, "logbook.unread") == text
}
