// What a voyage costs, in dollars.
import ./blocking { covers }
import ./cargo { Port }
import ./loading { Loading }
import ./reckoning { all_lifts_due }
import ./voyage { calls_of, count_lifts }

pub const lift_fee = 100
pub const bad_drop_fee = 50
pub const advice_fee = 25
pub const undo_fee = 50

// A container can be lifted at four ports at most, so leaving it behind never costs less than that.
pub const ashore_fee = 4 * lift_fee

pub data Bill { lifts: Int, bad_drops: Int, left_ashore: Int, advice: Int = 0, undos: Int = 0 }

// The bill if the ship sailed with what's aboard now, before any fee for help.
pub fn bill_for(loading: Loading) -> Bill {
  claim result.lifts == all_lifts_due(loading.hold.footprints())
  claim result.bad_drops == loading.bad_drops and result.left_ashore == loading.left_ashore.size
  claim result.advice == 0 and result.undos == 0

  calls = calls_of(loading.hold)
  spec stow = loading.hold.footprints()
  prove calls.map(call => Int(call.count(:lifted)))
    == Port.all.map(port => reckoning.lifts_due(port, stow))
  Bill {
    lifts: count_lifts(calls),
    bad_drops: loading.bad_drops,
    left_ashore: loading.left_ashore.size,
  }
}

pub fn Bill.total(self) -> Int {
  claim result == 100 * @lifts + 50 * @bad_drops + 400 * @left_ashore + 25 * @advice + 50 * @undos

  @lifts * lift_fee
    + @bad_drops * bad_drop_fee
    + @left_ashore * ashore_fee
    + @advice * advice_fee
    + @undos * undo_fee
}

// Nobody pays for a lift if no container is over one for an earlier port.
pub proof fn first_port_on_top_is_free(loading: Loading) {
  require every upper in loading.hold.stowed {
    every lower in loading.hold.stowed {
      if covers(upper, lower) { Int(upper.container.port) <= Int(lower.container.port) }
    }
  }

  claim bill_for(loading).lifts == 0

  prove every port in Port.all { reckoning.lifts_due(port, loading.hold.footprints()) == 0 } by {
    reckoning.a_stow_in_order_owes_nothing(port, loading.hold.footprints())
  }
}

pub fn dollars(amount: Int) -> Text { "${amount.with_commas()}" }
