// What a voyage costs, in dollars.
import ./loading { Loading }
import ./voyage { calls_of, count_lifts }

pub const lift_fee = 100
pub const bad_drop_fee = 50

// A container can be lifted at four ports at most, so leaving it behind never costs less than that.
pub const ashore_fee = 4 * lift_fee

pub data Bill { lifts: Int, bad_drops: Int, left_ashore: Int }

// The bill if the ship sailed with what's aboard now.
pub fn bill_for(loading: Loading) -> Bill {
  Bill {
    lifts: count_lifts(calls_of(loading.hold)),
    bad_drops: loading.bad_drops,
    left_ashore: loading.left_ashore.size,
  }
}

pub fn Bill.total(self) -> Int {
  @lifts * lift_fee + @bad_drops * bad_drop_fee + @left_ashore * ashore_fee
}

pub fn dollars(amount: Int) -> Text { "${amount.with_commas()}" }
