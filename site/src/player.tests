// Helpers that read the page and play it, going only by what's drawn.
import json
import test_tabs { BrowserTab, becomes_true, css, open_blank_tab, role, wait }
import ./play { Move }

// The widths and heights of some phones, tablets and laptops.
pub const screens = [(320, 568), (390, 780), (844, 390), (768, 1024), (900, 700), (1250, 700)]

// The x and y in an element's transform, which begins "translate(X Y)".
pub fn position(tab: BrowserTab, target: Str) -> (F64, F64) {
  transform = tab.attribute(target, "transform") else panic("it has no transform")
  [x, y, ..] = transform.replace("translate(", "").replace(")", "").split(' ').list() else {
    panic("its transform has another form")
  }

  (x.to_float() else panic("x isn't a number"), y.to_float() else panic("y isn't a number"))
}

// The container that's drawn in the hold with this id, as (column, tier). Cells are 60 by 44.
pub fn cell_of(tab: BrowserTab, id: Int) -> (Int, Int) {
  (x, y) = position(tab, css(".stowed[data-id='{id}']"))
  width = number(tab, css(".stowed[data-id='{id}'] .side"), "width") + 2.0
  (((x - width / 2.0) / 60.0).round().to_int_clamped(), (-y / 44.0).floor().to_int_clamped())
}

pub fn number(tab: BrowserTab, target: Str, attribute: Str) -> F64 {
  tab.attribute(target, attribute)?.to_float() else panic("that attribute isn't a number")
}

// Opens the game at ten frames a second, which is enough to aim and much quicker to test. It's
// muted, since sound would move the test to Chromium.
pub fn open_game(
  address: Str = "/",
  time_zone: Str = "UTC",
  size: (Int, Int)? = none,
  has_touch: Bool = false,
) -> BrowserTab {
  tab = open_blank_tab()
  if size is some((width, height)) { tab.resize(width, height) }
  if has_touch { tab.add_touch_screen() }
  tab.set_time_zone(time_zone)
  tab.set_frame_rate(10)
  tab.store(:local, "settings", `{"is_muted":true}`)
  tab.visit(address)
  tab
}

// Opens a saved game of this route, in which these drops were made. It's written as the page writes
// one.
pub fn resume(route: Str, drops: [Int], has_touch: Bool = false) -> BrowserTab {
  tab = open_game(has_touch: has_touch)
  moves = drops.map(column => Move.drop(column))
  game = json.fill(`{"stet_version":2,"booking":{"route":?},"moves":?,"stamp":""}`, route, moves)
  tab.store(:local, "game", game)
  tab.reload()
  tab
}

pub fn choose(tab: BrowserTab, name: Str) {
  tab.click("Voyages")
  tab.click(css(".ticket", showing: name))
}

pub const question = role(:dialog, "Give up this game?")

// Starts over, and agrees to give up the game that's under way.
pub fn give_up(tab: BrowserTab) {
  tab.click("Start over")
  tab.click("Give up")
}

pub fn voyage_name(tab: BrowserTab) -> Text { tab.texts(css("header hgroup p")).join("") }
pub fn status(tab: BrowserTab) -> Text { tab.texts(css("footer [role=status]")).join("") }
pub fn fees(tab: BrowserTab) -> Text { tab.texts(css(".fees")).join("") }
pub fn fees_by_port(tab: BrowserTab) -> List<Text> { tab.texts(css("header li small")) }
pub fn aboard(tab: BrowserTab) -> Int { tab.count(css(".stowed")) }

// The container on the crane, in the words that the queue has for one, as in "2 cells for port 4".
pub fn on_crane(tab: BrowserTab) -> Text? {
  port = try tab.texts(css(".carried")).first()
  width = number(tab, css(".carried .side"), "width") + 2.0
  cells = (width / 60.0).to_int_clamped()
  expect width == F64(cells * 60)
  "{cells.with_noun("cell")} for port {port}"
}

// The amount at the foot of the bill.
pub fn total(tab: BrowserTab) -> Text {
  ["Total", sum] = tab.texts(css(".total span")) else panic("the bill shows no total")
  sum
}

// The words of each toast that warns, without its button.
pub fn warnings(tab: BrowserTab) -> List<Text> {
  tab.texts(css("[data-kind=warning]")).map(text => text.replace(" ×", ""))
}

// The text of each voyage's record, and the stars of those that have any.
pub fn records(tab: BrowserTab) -> (List<Text>, List<Text>) {
  tab.click("Voyages")
  texts = tab.texts(css(".record"))
  var stars = List<Text>()
  for place in 1..=texts.size {
    row = css("dialog li:nth-child({place}) .record [role=img]")
    if tab.count(row) == 1 { stars.push(tab.name_of(row)) }
  }

  tab.click("Close")
  (texts, stars)
}

// This voyage is ready for its first drop, and the player has been told nothing else.
pub fn expect_fresh(tab: BrowserTab, name: Str, par: Str, told: List<Text> = []) {
  expect voyage_name(tab) == name and tab.texts(css(".par")) == [par]
  expect aboard(tab) == 0 and fees(tab) == "$0"
  expect tab.count(role(:dialog)) == 0 and warnings(tab) == told
}

// All that the page shows of a game, apart from the crane's place.
pub fn game_shown(tab: BrowserTab) -> List<Text?> {
  var shown: List<Text?> = [tab.attribute(css(".stage"), "class")]
  for part in [
    ".game > header", "footer", ".carried", ".stowed", ".tag", "footer .length-2",
    "footer .length-3", ".advice",
  ] {
    shown.push(tab.texts(css(part)).join(" "))
  }

  for id in 0..24 {
    box = css(".stowed[data-id='{id}']")
    if tab.count(box) == 1 { shown.push(tab.attribute(box, "transform")) }
  }

  shown
}

pub fn expect_reload_changes_nothing(tab: BrowserTab) {
  before = game_shown(tab)
  tab.reload()
  expect game_shown(tab) == before
}

// Waits until the marker's left end is at this column.
pub fn aim_at(tab: BrowserTab, column: Int) {
  expect becomes_true(60s, () => tab.count(css(".marker[x='{column * 60}']")) == 1)
}

// Drops a container at each of these columns in turn.
pub fn drop_at(tab: BrowserTab, columns: [Int]) {
  for column in columns {
    aim_at(tab, column)
    tab.press("space")
    wait(1s)
  }
}

// A stow of the first route that has two lifts at port 1, and one at port 2.
//
//     . . . 5 . .
//     2-2 . 1-1 .
//     3 4 . 2-2 .
//     5 4-4 1 3 .
pub const costly_stow = [0, 1, 3, 1, 0, 4, 3, 3, 3, 0]

// Loads the ship at these columns, and goes straight to its bill.
pub fn finish(tab: BrowserTab, columns: [Int]) {
  drop_at(tab, columns)
  tab.click("Set sail")
  tab.click("Skip to the bill")
}

// Copies the result from the bill, and gives its last line.
pub fn copied_link(tab: BrowserTab) -> Text {
  tab.click("Copy result")
  tab.copied()?.lines().last() else panic("nothing was copied")
}

// A stow of the first route that costs nothing.
//
//     . . 1-1 . .
//     . . 2-2 . .
//     1 . 3 3 2-2
//     5 . 4-4 4 5
pub const clean_stow = [0, 2, 0, 4, 2, 3, 2, 2, 5, 4]

// A stow of Evening Breeze that matches its par of $100. The 4 on top is lifted at port 1.
//
//     . . . . . 4-4 1
//     3-3 2-2-2 1-1-1
//     3-3-3 2-2 4 5 1
//     5 3-3 2-2 4 5-5
pub const par_stow = [1, 3, 5, 0, 3, 0, 6, 5, 6, 7, 5, 7, 2, 0, 5]

pub fn amount(text: Str) -> Int {
  text.cut('$').1?.replace(",", "").to_int() else panic("that isn't an amount")
}

// Drops each container at the first firm place that the marker shows, and expects the fees to go up
// by the marker's price.
pub fn load_anyhow(tab: BrowserTab) {
  while on_crane(tab) is not none {
    expect becomes_true(60s, () => {
      label = tab.texts(css(".label"))
      tab.count(css(".marker")) == 1 and label != ["No support"] and label != ["Too high"]
    })

    due = amount(fees(tab)) + tab.texts(css(".label")).sum(label => amount(label))
    tab.press("space")
    wait(1s)
    expect amount(fees(tab)) == due
  }
}
