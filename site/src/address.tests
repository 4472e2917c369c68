import test_tabs { BrowserTab, css, open_tab, role, wait }
import ./player {
  aboard, choose, copied_link, costly_stow, drop_at, expect_fresh, expect_reload_changes_nothing,
  fees, finish, game_shown, load_anyhow, on_crane, open_game, question, records, total, voyage_name,
  warnings,
}

with test_tabs

const no_such_voyage = "That link doesn't name a voyage."

test "a copied link opens its route afresh, whatever the logbook would open" {
  tab = open_game()
  finish(tab, costly_stow)
  link = copied_link(tab).replace("https://page.test", "")
  tab.visit("/")
  expect_fresh(tab, "Building Bridges", "$0")
  tab.visit(link)
  expect_fresh(tab, "Maiden Voyage", "$0")
  expect records(tab).0[0] == "Best $300"
}

test "a link's voyage is ready to play, whatever else is in the address" {
  tab = open_game(
    each("/?from=chat&voyage=gale#top", "/?voyage=gale&voyage=breeze", "/?x=%&voyage=g%61le&%ff")
  )
  expect_fresh(tab, "Gale Warning", "$300")
  expect on_crane(tab) == "4 cells for port 2" and tab.count(css(".queue li")) == 23
  tab.press("space")
  wait(1s)
  expect tab.texts(css(".stowed")) == ["2"]
}

test "a link to a surprise has its cargo, keeps no best, and is copied again" {
  set_time_limit(120s)
  tab = open_game("/?voyage=surprise-12345&from=chat")
  expect_fresh(tab, "Surprise Cargo", "$300")
  expect on_crane(tab) == "2 cells for port 4" and tab.count(css(".queue li")) == 17
  expect [1, 2].map(place => tab.name_of(css(".queue li:nth-child({place})")))
    == ["4 cells for port 2", "3 cells for port 3"]

  finish(tab, [0, 2, 7, 8, 6, 0, 6, 1, 4, 2, 0, 1, 7, 4, 6, 4, 7, 2])
  expect total(tab) == "$300" and tab.name_of(css("dialog .stars")) == "3 of 3 stars"
  expect tab.stored(:local, "logbook") is none
  expect copied_link(tab) == "https://page.test/?voyage=surprise-12345"
}

test "a link to a day's cargo is the same in any time zone, and counts for its own date" {
  set_time_limit(120s)
  tab = open_game("/?voyage=2026-12-25", time_zone: each("Pacific/Honolulu", "Pacific/Auckland"))
  expect_fresh(tab, "Cargo of 2026-12-25", "$100")
  expect on_crane(tab) == "3 cells for port 1"

  finish(tab, [2, 2, 1, 0, 5, 3, 1, 0, 8, 2, 8, 0, 7, 5, 0, 6, 6, 2])
  expect total(tab) == "$100" and copied_link(tab) == "https://page.test/?voyage=2026-12-25"
  expect tab.stored(:local, "logbook") == `{"best":{"2026-12-25":{"total":100,"stars":3}}}`
  tab.press("escape")
  expect records(tab).0[6] == "Not sailed yet"
}

test "the first and the last surprise have links" {
  tab = open_game("/?voyage=surprise-{each(0, 999_999_999)}")
  expect_fresh(tab, "Surprise Cargo", "$400")
  expect on_crane(tab) == "1 cell for port 2"
}

test "the first and the last date have links, and their games are saved" {
  date = each("0000-01-01", "9999-12-31")
  tab = open_game("/?voyage={date}")
  drop_at(tab, [0])
  tab.visit("/")
  expect voyage_name(tab) == "Cargo of {date}" and aboard(tab) == 1
}

test "a friend gets the voyage that was chosen from the list, on another day and in another zone" {
  set_time_limit(120s)
  mine = open_game(time_zone: "Pacific/Honolulu")
  choose(mine, each("Today's Cargo", "Surprise Cargo"))
  start = game_shown(mine)
  load_anyhow(mine)
  mine.hide()
  wait(24h)
  mine.show()
  finish(mine, [])

  yours = open_tab(copied_link(mine).replace("https://page.test", ""), browser: "yours")
  expect game_shown(yours) == start
}

test "a link that names no voyage is warned of once, and the page opens as it would without it" {
  name = each(
    "",
    "atlantis",
    "Gale",
    "2027-02-30",
    "surprise",
    "surprise--1",
    "surprise-1000000000",
    "%ff%",
  )
  tab = open_game("/?voyage={name}")
  expect voyage_name(tab) == "Maiden Voyage" and warnings(tab) == [no_such_voyage]
  tab.reload()
  expect_fresh(tab, "Maiden Voyage", "$0")
}

test "an address with no voyage in its query is left alone" {
  address = each("/?from=chat#top", "/#?voyage=gale", "/?Voyage=gale&my_voyage=gale")
  tab = open_game(address)
  expect_fresh(tab, "Maiden Voyage", "$0")
  expect tab.address() == address
}

test "a voyage that's chosen after a link is the one that's reloaded and copied" {
  tab = open_game("/?voyage=gale")
  choose(tab, "Building Bridges")
  drop_at(tab, [0, 1, 3])
  if each(false, true) { expect_reload_changes_nothing(tab) }
  expect tab.count(role(:dialog)) == 0
  finish(tab, [3, 5, 1, 6, 1, 0, 1, 5, 7])
  expect total(tab) == "$500" and copied_link(tab) == "https://page.test/?voyage=bridges"
}

test "a reload keeps a link's voyage, and then its game and its fees" {
  tab = open_game("/?voyage={each("gale", "2026-12-25", "surprise-12345")}")
  expect_reload_changes_nothing(tab)
  drop_at(tab, [0])
  tab.press("b")
  expect_reload_changes_nothing(tab)
  expect aboard(tab) == 1 and fees(tab) == "$25" and tab.count(role(:dialog)) == 0
}

test "a surprise that's started over has the same cargo, and keeps its link" {
  tab = open_game("/?voyage=surprise-12345")
  start = game_shown(tab)
  drop_at(tab, [0])
  tab.press("r")
  expect tab.texts(css("dialog p"))
    == ["Your stow of Surprise Cargo will be lost, and you'll start it again."]

  tab.click("Give up")
  for _ in 0..2 {
    expect_fresh(tab, "Surprise Cargo", "$300")
    expect game_shown(tab) == start and on_crane(tab) == "2 cells for port 4"
    expect tab.address() == "/?voyage=surprise-12345"
    tab.reload()
  }
}

test "a link to another voyage asks first, and a game that's kept isn't asked about again" {
  tab = open_game(each("/", "/?voyage=surprise-1"))
  drop_at(tab, [0, 1, 3])
  (before, saved) = (game_shown(tab), tab.stored(:local, "game"))
  tab.visit("/?voyage=surprise-2")
  tab.reload()
  expect tab.is_visible(question) and tab.is_focused("Keep playing")

  tab.press(each("space", "escape"))
  expect game_shown(tab) == before and tab.is_focused("Drop")
  expect_reload_changes_nothing(tab)
  expect tab.count(question) == 0 and tab.stored(:local, "game") == saved
}

test "a game that's given up for a link doesn't come back" {
  tab = open_game()
  drop_at(tab, [0])
  tab.visit("/?voyage=gale")
  expect tab.texts(css("dialog p"))
    == ["Your stow of Maiden Voyage will be lost, and you'll start Gale Warning."]
  tab.click("Give up")
  expect_fresh(tab, "Gale Warning", "$300")
  expect tab.is_focused("Drop")
  tab.reload()
  expect_fresh(tab, "Gale Warning", "$300")
}

test "a link to the game's own voyage, or to none, goes back to the game" {
  tab = open_game()
  drop_at(tab, [0, 0])
  before = game_shown(tab)
  (name, told) = each(("maiden", 0), ("atlantis", 1))
  tab.visit("/?voyage={name}")
  expect game_shown(tab) == before and tab.count(question) == 0 and warnings(tab).size == told
}

test "a link starts its voyage if the saved game can't be read" {
  tab = open_game()
  tab.store(:local, "game", "nonsense")
  tab.visit("/?voyage=gale")
  expect voyage_name(tab) == "Gale Warning" and tab.count(question) == 0
  expect warnings(tab) == ["Your game couldn't be restored, because what was saved can't be read."]
}

test "a bad link, a bad game and a bad logbook are each warned of, in that order" {
  tab = open_game()
  for key in ["game", "logbook"] { tab.store(:local, key, "nonsense") }
  tab.visit("/?voyage=atlantis")
  expect warnings(tab) == [
    no_such_voyage,
    "Your game couldn't be restored, because what was saved can't be read.",
    "None of your logbook could be read, so it starts afresh.",
  ]
}

test "a link that's opened in a second tab leaves the first tab's game alone" {
  first = open_game()
  drop_at(first, [0])
  second = open_game("/?voyage=gale")
  drop_at(first, [1])
  second.click("Give up")
  expect_fresh(second, "Gale Warning", "$300")
  expect_reload_changes_nothing(first)
}
