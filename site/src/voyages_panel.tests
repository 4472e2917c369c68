import test_tabs { BrowserTab, css, open_tab, wait }
import ./player { clean_stow, costly_stow, drop_at, finish, open_game, position }

with test_tabs

fn voyage_name(tab: BrowserTab) -> Text { tab.texts(css("header hgroup p")).join("") }

fn choose(tab: BrowserTab, name: Str) {
  tab.click("Voyages")
  tab.click(css(".ticket", showing: name))
}

fn first_record(tab: BrowserTab) -> Text {
  tab.click("Voyages")
  text = tab.texts(css(".record"))[0]
  tab.click("Close")
  text
}

test "the best bill is kept, and a worse one doesn't replace it" {
  tab = open_game()
  expect first_record(tab) == "Not sailed yet"
  finish(tab, costly_stow)
  tab.click("Try again")
  expect first_record(tab) == "Best $300"

  finish(tab, clean_stow)
  expect tab.is_visible("A perfect stow!")
  tab.click("Try again")
  drop_at(tab, costly_stow)
  tab.reload()
  tab.click("Voyages")
  expect tab.texts(css(".record"))[..2] == ["Best $0", "Not sailed yet"]
  expect tab.name_of(css(".record [role=img]")) == "3 of 3 stars"
}

test "the bill leads on to the next route, and so does coming back later" {
  tab = open_game()
  finish(tab, costly_stow)
  tab.click("Next: Building Bridges")
  expect voyage_name(tab) == "Building Bridges" and tab.count(css(".queue li")) == 11
  tab.reload()
  expect voyage_name(tab) == "Building Bridges"
}

test "choosing a voyage while a container is falling starts it with an empty hold" {
  tab = open_game()
  tab.press("space")
  choose(tab, "Gale Warning")
  wait(2s)
  expect tab.count(css(".stowed")) == 0 and tab.count(css(".queue li")) == 23
  expect tab.texts(css(".par")) == ["$300"]
}

test "the crane waits while the list is open" {
  tab = open_game()
  tab.click("Voyages")
  before = position(tab, css(".trolley"))
  tab.press("escape")
  tab.click("Voyages")
  wait(2s)
  expect position(tab, css(".trolley")) == before
}

test "today's cargo is the same in another browser, and a surprise isn't the same twice" {
  (mine, yours) = (open_tab("/"), open_tab("/", browser: "yours"))
  choose(mine, "Today's Cargo")
  choose(yours, "Today's Cargo")
  expect voyage_name(mine) == "Cargo of 2027-03-01"
  expect mine.texts(css(".queue li")) == yours.texts(css(".queue li"))

  choose(mine, "Surprise Cargo")
  first = mine.texts(css(".queue li"))
  choose(mine, "Surprise Cargo")
  expect mine.texts(css(".queue li")) != first
}

test "a damaged logbook doesn't stop the game" {
  tab = open_game()
  tab.store(:local, "logbook", `{"best":{"maiden":{"total":0,"stars":9}}}`)
  tab.reload()
  expect voyage_name(tab) == "Maiden Voyage" and first_record(tab) == "Not sailed yet"
}

test "Space drops after the list has been used, by the mouse or by the keys" {
  tab = open_game()
  tab.click("Voyages")
  tab.click("Close")
  drop_at(tab, [0])
  expect tab.count(css(".stowed")) == 1

  tab.press_in("Voyages", "enter")
  tab.press_in(css(".ticket", showing: "Night Shift"), "space")
  drop_at(tab, [0])
  expect voyage_name(tab) == "Night Shift" and tab.count(css(".stowed")) == 1
}
