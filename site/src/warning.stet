// How the page tells of a saved game, a logbook or a link that it couldn't use.
import widgets/toasts

// This is said just once, so it stays until it's dismissed.
pub fn warn(text: Str) { toasts.show(text, kind: :warning, duration: 0s) }
