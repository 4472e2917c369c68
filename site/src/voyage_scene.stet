// What's drawn at a port of call: the yard, and the crane at work.
import ./bill { dollars, lift_fee }
import ./cargo { Container }
import ./carry { clamp_spot, container_spot }
import ./containers { Crate }
import ./game
import ./gantry { Hoist }
import ./layout { Spot, eased, hanging_y, quay_y }
import ./playback
import ./script { Beat, Transfer }
import ./yard { lorry_spot, rack_floor, rack_width, shelf_height, yard_x }

live columns = game.charter.columns
live tiers = game.charter.tiers

fn resting_clamp(berth: Int) -> Spot {
  Spot { x: playback.crane_x(berth) else yard_x(@columns), y: hanging_y(@tiers) }
}

pub view IdleCrane(berth: Int) {
  live clamp = resting_clamp(berth)

  <Hoist x={@clamp.x} hook={@clamp} tiers={@tiers}/>
}

pub view WorkingCrane(berth: Int, transfer: Transfer) {
  live start = resting_clamp(berth)
  live clamp = clamp_spot(transfer, @start, playback.share)
  live spot = container_spot(transfer, @start, playback.share)

  <Crate class="carried" container={transfer.container} spot={@spot}/>
  <Hoist x={@clamp.x} hook={@clamp} tiers={@tiers}/>
  if transfer.job == :lift_aside {
    <text
      class="charge"
      x={transfer.from.x}
      y={(transfer.from.y - 30.0 - 60.0 * playback.share).round_to(1)}
      opacity={(eased(playback.share, 0.0, 0.15) - eased(playback.share, 0.85, 1.0)).round_to(2)}
    >
      "+{dollars(lift_fee)}"
    </text>
  }
}

pub view Rack() {
  live left = yard_x(@columns) - rack_width / 2.0 - 5.0

  <path class="rack" d="M {@left} {quay_y} V {rack_floor + 2.0} h {rack_width + 10.0} V {quay_y}"/>
}

// The containers on the rack, and the lorries under it.
pub view Yard(beat: Beat) {
  live left = yard_x(@columns) - rack_width / 2.0 - 5.0

  for parked in beat.parked key parked.container.id {
    shelf = parked.spot.y + shelf_height / 2.0
    <path
      class="rack"
      d="M {@left} {shelf + shelf_height} V {shelf} h {rack_width + 10.0} v {shelf_height}"
    />
    <Crate class="parked" container={parked.container} spot={parked.spot}/>
  }
  if playback.just_delivered is some(container) {
    <Lorry
      load={container}
      offset={900.0 * playback.share * playback.share}
      opacity={1.0 - eased(playback.share, 0.8, 1.0)}
    />
  }
  if beat.act is :transfer(transfer) and transfer.job == :deliver {
    <Lorry
      load={none}
      offset={-260.0 * (1.0 - eased(playback.share, 0.15, 0.75))}
      opacity={eased(playback.share, 0.15, 0.3)}
    />
  }
}

// `offset` is how far it is from its place under the crane.
view Lorry(load: Container?, offset: F64, opacity: F64) {
  <g transform="translate({offset.round_to(1)} 0)" opacity={opacity.round_to(2)}>
    <g transform="translate({yard_x(@columns)} {quay_y})">
      <rect class="chassis" x="-74" y="-16" width="182" height="7" rx="2"/>
      <path class="lorry-cab" d="M 77 -10 v -34 h 20 l 12 17 v 17 Z"/>
      <path class="windscreen" d="M 83 -39 h 11 l 8 12 h -19 Z"/>
      for x in [-58, -40, 54, 94] { <circle class="tire" cx={x} cy="-7" r="6"/> }
    </g>
    if load is some(container) {
      <Crate class="delivered" container={container} spot={lorry_spot(@columns)}/>
    }
  </g>
}
