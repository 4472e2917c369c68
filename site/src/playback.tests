import test_tabs { BrowserTab, becomes_true, css, wait }
import ./player {
  aboard, cell_of, costly_stow, drop_at, fees, fees_by_port, give_up, open_game, status,
}

with test_tabs

fn sail_costly_stow() -> BrowserTab {
  tab = open_game()
  drop_at(tab, costly_stow)
  tab.click("Set sail")
  tab
}

test "at the first port, the two containers in the way go on the rack and then back aboard" {
  tab = sail_costly_stow()
  expect becomes_true(10s, () => tab.count(css(".parked")) == 2)
  expect tab.texts(css(".sign")) == ["1 · Redcliff"]
  expect tab.texts(css(".parked")) == ["5", "2"] and tab.texts(css(".carried")) == ["1"]

  expect becomes_true(10s, () => tab.texts(css(".sign")).has("2 · Goldsand"))
  expect tab.texts(css(".stowed")).sorted() == ["2", "2", "3", "3", "4", "4", "5", "5"]
  expect cell_of(tab, 6) == (3, 1) and cell_of(tab, 8) == (3, 2)

  // The 2 has lost the container that was under its left end.
  expect tab.attribute(css(".prop"), "d")?.starts_with("M 194 -2 ") == true
}

test "the ship ends her voyage empty, at the last port" {
  tab = sail_costly_stow()
  wait(45s)
  expect tab.texts(css(".sign")) == ["5 · Port Violet"]
  expect tab.count(css(".stowed, .parked, .carried, .prop")) == 0
}

test "the fees count up as each container is lifted, and each port's work is told" {
  tab = sail_costly_stow()
  expect status(tab) == "Sailing for Redcliff…" and fees(tab) == "$0"
  expect becomes_true(10s, () => tab.count(css(".charge")) == 1)
  expect status(tab) == "Redcliff: 2 to deliver, and 2 to lift aside for $200."
  expect fees(tab) == "$100"

  expect becomes_true(30s, () => status(tab) == "Greenholm: 2 to deliver, and nothing in the way.")
  expect tab.texts(css("[aria-current] .name")) == ["Greenholm"]
  expect fees_by_port(tab) == ["$200", "$100", "$0", "$0", "$0"] and fees(tab) == "$300"
}

test "Space pauses the voyage and resumes it" {
  tab = sail_costly_stow()
  tab.press("space")
  wait(20s)
  expect status(tab) == "Sailing for Redcliff…" and tab.is_visible("Resume")
  tab.press("space")
  wait(4s)
  expect fees(tab) == "$100"
}

// The voyage has 5 passages of 2.8 s, 16 moves of 1.25 s and 5 departures of 1 s, which is 39 s.
test "Faster plays it in under a third of the time" {
  tab = sail_costly_stow()
  tab.click("Faster")
  wait(10s)
  expect tab.is_visible("Pause")
  wait(2s)
  expect status(tab) == "The hold is empty, and the bill is $300."
}

// This stow of the first route leaves both 2s ashore, and a 1.
const stranding_stow = [3, 1, 1, 3, 5, 1, 0]

test "a port whose cargo is all ashore is told as having nothing to deliver" {
  tab = open_game()
  drop_at(tab, stranding_stow)
  expect status(tab) == "That leaves 1 container ashore with no place: $400. She's ready to sail."
  tab.click("Set sail")
  expect becomes_true(30s, () => status(tab) == "Goldsand: nothing to deliver.")
  expect becomes_true(60s, () => status(tab) == "The hold is empty, and the bill is $1,300.")
}

test "Faster stays on for the next voyage, until a reload" {
  tab = open_game()
  drop_at(tab, stranding_stow)
  tab.click("Set sail")
  tab.click("Faster")
  expect becomes_true(20s, () => tab.is_visible("Try again"))
  tab.click("Try again")
  drop_at(tab, stranding_stow)
  tab.click("Set sail")
  expect tab.attribute("Faster", "aria-pressed") == "true"

  tab.reload()
  tab.click("Set sail")
  expect tab.attribute("Faster", "aria-pressed") == "false"
}

test "skipping, even while paused, charges the same fees" {
  tab = sail_costly_stow()
  wait(500ms)
  tab.click("Pause")
  tab.click("Skip to the bill")
  expect fees_by_port(tab) == ["$200", "$100", "$0", "$0", "$0"] and fees(tab) == "$300"
  expect aboard(tab) == 0
}

test "a whole game plays through with the sound on" {
  set_time_limit(120s)
  tab = open_game()
  tab.click("Mute")
  drop_at(tab, [0, 0] + costly_stow[1..])
  tab.click("Set sail")
  tab.click("Faster")
  wait(13s)
  expect tab.is_visible("$350 over par")
}

test "the lorries at the second port drive off with its containers, and no others" {
  tab = sail_costly_stow()
  expect becomes_true(30s, () => tab.texts(css(".sign")) == ["2 · Goldsand"])
  var seen = Set<Text>()
  while tab.texts(css(".sign")) == ["2 · Goldsand"] {
    for number in tab.texts(css(".delivered")) { seen.add(number) }
    wait(500ms)
  }

  expect seen == Set.of(["2"])
}

test "a voyage that was left paused doesn't pause the next one" {
  tab = sail_costly_stow()
  wait(500ms)
  tab.click("Pause")
  give_up(tab)
  drop_at(tab, costly_stow)
  tab.click("Set sail")
  expect tab.is_visible("Pause")
}

test "a double click on Set sail just sets sail" {
  set_time_limit(120s)
  tab = open_game()
  drop_at(tab, costly_stow)
  tab.double_click("Set sail")
  expect tab.is_visible("Pause") and status(tab) == "Sailing for Redcliff…"
}
