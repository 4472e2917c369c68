// Helpers that read the page and play it, going only by what's drawn.
import test_tabs { BrowserTab, css }

// The x and y in an element's transform, which begins "translate(X Y)".
pub fn position(tab: BrowserTab, target: Str) -> (F64, F64) {
  transform = tab.attribute(target, "transform") else panic("it has no transform")
  [x, y, ..] = transform.replace("translate(", "").replace(")", "").split(' ').list() else {
    panic("its transform has another form")
  }

  (x.to_float() else panic("x isn't a number"), y.to_float() else panic("y isn't a number"))
}

// The container that's drawn in the hold with this id, as (column, tier). Cells are 60 by 44.
pub fn cell_of(tab: BrowserTab, id: Int) -> (Int, Int) {
  (x, y) = position(tab, css(".stowed[data-id='{id}']"))
  width = number(tab, css(".stowed[data-id='{id}'] .side"), "width") + 2.0
  (((x - width / 2.0) / 60.0).round().to_int_clamped(), (-y / 44.0).floor().to_int_clamped())
}

pub fn number(tab: BrowserTab, target: Str, attribute: Str) -> F64 {
  tab.attribute(target, attribute)?.to_float() else panic("that attribute isn't a number")
}
