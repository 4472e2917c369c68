// Helpers that read the page and play it, going only by what's drawn.
import test_tabs { BrowserTab }

// The x and y in an element's transform, which begins "translate(X Y)".
pub fn position(tab: BrowserTab, target: Str) -> (F64, F64) {
  transform = tab.attribute(target, "transform") else panic("it has no transform")
  [x, y, ..] = transform.replace("translate(", "").replace(")", "").split(' ').list() else {
    panic("its transform has another form")
  }

  (x.to_float() else panic("x isn't a number"), y.to_float() else panic("y isn't a number"))
}
