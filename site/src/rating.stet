// How a bill compares with par, which is the bosun's bill for the same cargo.
import ./bill { dollars }
import ./cargo { Port }
import ./hold { Hold }

pub type Stars = Int where 1 <= it <= 3

// A bill that's at most this far over par gets two stars.
pub const near_par = 300

pub fn stars_for(total: Int, par: Int) -> Stars {
  claim (result == 3) == (total <= par)
  claim (result == 2) == (par < total <= par + 300)

  if total <= par { 3 } else if total - par <= near_par { 2 } else { 1 }
}

// So keeping the lowest bill keeps the most stars too.
pub proof fn a_lower_bill_never_gets_fewer_stars(lower: Int, higher: Int, par: Int) {
  require 0 <= lower <= higher and par >= 0
  claim stars_for(lower, par) >= stars_for(higher, par)
}

pub fn verdict(total: Int, par: Int) -> Text {
  if total < par { return "You beat the bosun by {dollars(par - total)}!" }
  if total == 0 { return "A perfect stow!" }
  if total == par { "You matched the bosun!" } else { "{dollars(total - par)} over par" }
}

table square_for(port: Port?) -> Str {
  some(:redcliff)  => "🟥"
  some(:goldsand)  => "🟨"
  some(:greenholm) => "🟩"
  some(:bluehaven) => "🟦"
  some(:violet)    => "🟪"
  none             => "⬛"
}

// A result to paste in a message, with a picture of the hold.
pub fn postcard(title: Str, hold: Hold, total: Int, par: Int) -> Text {
  stars = "★".repeat(stars_for(total, par))
  var text = "First Port on Top: {title}\n{stars} {dollars(total)} in fees, par {dollars(par)}"
  for tier in reverse 0..hold.tiers {
    text.add("\n")
    for column in 0..hold.columns {
      text.add(square_for(hold.stowed.first_where(box => box.fills(column, tier))?.container.port))
    }
  }

  text
}
