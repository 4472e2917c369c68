// Helpers that read the page and play it, going only by what's drawn.
import test_tabs { BrowserTab, becomes_true, css, open_blank_tab, wait }

// The x and y in an element's transform, which begins "translate(X Y)".
pub fn position(tab: BrowserTab, target: Str) -> (F64, F64) {
  transform = tab.attribute(target, "transform") else panic("it has no transform")
  [x, y, ..] = transform.replace("translate(", "").replace(")", "").split(' ').list() else {
    panic("its transform has another form")
  }

  (x.to_float() else panic("x isn't a number"), y.to_float() else panic("y isn't a number"))
}

// The container that's drawn in the hold with this id, as (column, tier). Cells are 60 by 44.
pub fn cell_of(tab: BrowserTab, id: Int) -> (Int, Int) {
  (x, y) = position(tab, css(".stowed[data-id='{id}']"))
  width = number(tab, css(".stowed[data-id='{id}'] .side"), "width") + 2.0
  (((x - width / 2.0) / 60.0).round().to_int_clamped(), (-y / 44.0).floor().to_int_clamped())
}

pub fn number(tab: BrowserTab, target: Str, attribute: Str) -> F64 {
  tab.attribute(target, attribute)?.to_float() else panic("that attribute isn't a number")
}

// Opens the game at ten frames a second, which is enough to aim and much quicker to test. It's
// muted, since sound would move the test to Chromium.
pub fn open_game() -> BrowserTab {
  tab = open_blank_tab()
  tab.set_frame_rate(10)
  tab.store(:local, "settings", `{"is_muted":true}`)
  tab.visit("/")
  tab
}

pub fn status(tab: BrowserTab) -> Text { tab.texts(css("footer [role=status]")).join("") }
pub fn fees(tab: BrowserTab) -> Text { tab.texts(css(".fees")).join("") }
pub fn fees_by_port(tab: BrowserTab) -> List<Text> { tab.texts(css("header li small")) }

// Waits until the marker's left end is at this column.
pub fn aim_at(tab: BrowserTab, column: Int) {
  expect becomes_true(60s, () => tab.count(css(".marker[x='{column * 60}']")) == 1)
}

// Drops a container at each of these columns in turn.
pub fn drop_at(tab: BrowserTab, columns: [Int]) {
  for column in columns {
    aim_at(tab, column)
    tab.press("space")
    wait(1s)
  }
}

// A stow of the first route that has two lifts at port 1, and one at port 2.
//
//     . . . 5 . .
//     2-2 . 1-1 .
//     3 4 . 2-2 .
//     5 4-4 1 3 .
pub const costly_stow = [0, 1, 3, 1, 0, 4, 3, 3, 3, 0]

// Loads the first route at these columns, and goes straight to its bill.
pub fn finish(tab: BrowserTab, columns: [Int]) {
  drop_at(tab, columns)
  tab.click("Set sail")
  tab.click("Skip to the bill")
}

// A stow of the first route that costs nothing.
//
//     . . 1-1 . .
//     . . 2-2 . .
//     1 . 3 3 2-2
//     5 . 4-4 4 5
pub const clean_stow = [0, 2, 0, 4, 2, 3, 2, 2, 5, 4]
