// What the page says about each drop, and at each port.
import ./bill { advice_fee, ashore_fee, bad_drop_fee, dollars, lift_fee, undo_fee }
import ./loading { Landing, Loading }
import ./play { Move, Play }
import ./voyage { Call, calls_of, lifts_of }

pub const opening = "Tap or press Space to drop. Low numbers leave first, so keep them on top."

// `before` and `after` are the play on each side of this move.
pub fn on_move(move: Move, before: Play, after: Play) -> Text {
  match move {
    :drop(column) => {
      landing = before.loading.preview_at(column) else panic("the drop was made")
      on_drop(landing, before.loading, after.loading)
    }
    :ask(_) => {
      advice = after.advice() else panic("he has been asked")
      "The bosun has marked a place, for {dollars(advice_fee)}. His figure is {dollars(advice.figure)}."
    }
    :undo => on_undo(before.loading, after.loading)
  }
}

fn on_undo(before: Loading, after: Loading) -> Text {
  undone =
    "Undone for {dollars(undo_fee)}: the {after.waiting[0].port.number()} is back on the crane"
  freed = before.left_ashore.size - after.left_ashore.size
  if freed == 0 { "{undone}." } else { "{undone}, with {freed} fewer ashore." }
}

// `before` and `after` are the loading on each side of this drop.
pub fn on_drop(landing: Landing, before: Loading, after: Loading) -> Text {
  retrieval = "Taking it back costs {dollars(bad_drop_fee)}."
  remark = match landing.fit {
    :unsupported => "Both ends need support. {retrieval}"
    :too_high => "That's over the top of the hold. {retrieval}"
    :firm => on_stow(
      lifts_of(landing.box.container.id, calls_of(after.hold)),
      after.left_ashore.size - before.left_ashore.size,
    )
  }

  if after.is_finished() { "{remark} She's ready to sail." } else { remark }
}

fn on_stow(lifts: Int, stranded: Int) -> Text {
  in_the_way = "at {lifts.with_noun("port")}: {dollars(lifts * lift_fee)}."
  (containers, fee) = (stranded.with_noun("container"), dollars(stranded * ashore_fee))
  match (lifts, stranded) {
    (0, 0) => "A clean stow."
    (_, 0) => "That one will be in the way {in_the_way}"
    (0, _) => "That leaves {containers} ashore with no place: {fee}."
    else => "In the way {in_the_way} It leaves {containers} ashore: {fee}."
  }
}

pub fn on_call(call: Call) -> Text {
  (deliveries, lifts) = (call.count(:delivered), call.count(:lifted))
  if deliveries == 0 { return "{call.port.title}: nothing to deliver." }
  in_the_way = if lifts == 0 {
    "nothing in the way"
  } else {
    "{lifts} to lift aside for {dollars(lifts * lift_fee)}"
  }

  "{call.port.title}: {deliveries} to deliver, and {in_the_way}."
}
