// What the page says about each drop, and at each port.
import ./bill { ashore_fee, bad_drop_fee, dollars, lift_fee }
import ./loading { Landing, Loading }
import ./voyage { Call, calls_of, lifts_of }

pub const opening = "Tap or press Space to drop. Low numbers leave first, so keep them on top."

// `before` and `after` are the loading on each side of this drop.
pub fn on_drop(landing: Landing, before: Loading, after: Loading) -> Text {
  retrieval = "Taking it back costs {dollars(bad_drop_fee)}."
  remark = match landing.fit {
    :unsupported => "Both ends need support. {retrieval}"
    :too_high => "That's over the top of the hold. {retrieval}"
    :firm => on_stow(
      lifts_of(landing.box.container.id, calls_of(after.hold)),
      after.left_ashore.size - before.left_ashore.size,
    )
  }

  if after.is_finished() { "{remark} She's ready to sail." } else { remark }
}

fn on_stow(lifts: Int, stranded: Int) -> Text {
  in_the_way = "at {lifts.with_noun("port")}: {dollars(lifts * lift_fee)}."
  (containers, fee) = (stranded.with_noun("container"), dollars(stranded * ashore_fee))
  match (lifts, stranded) {
    (0, 0) => "A clean stow."
    (_, 0) => "That one will be in the way {in_the_way}"
    (0, _) => "That leaves {containers} ashore with no place: {fee}."
    else => "In the way {in_the_way} It leaves {containers} ashore: {fee}."
  }
}

pub fn on_call(call: Call) -> Text {
  (deliveries, lifts) = (call.count(:delivered), call.count(:lifted))
  if deliveries == 0 { return "{call.port.title}: nothing to deliver." }
  in_the_way = if lifts == 0 {
    "nothing in the way"
  } else {
    "{lifts} to lift aside for {dollars(lifts * lift_fee)}"
  }

  "{call.port.title}: {deliveries} to deliver, and {in_the_way}."
}
