// Which dialog is open. The game's clock stops while one is.
pub type Panel = bill

pub var current: Panel? = none

pub fn open(panel: Panel) { @current = panel }
pub fn close() { @current = none }
