// The drawing of the crane.
import ./cargo { Port }
import ./layout { Spot, cell_height, quay_y, rail_y, width_of }

// The frame, which spans the ship and the yard beyond her bow.
pub view Gantry(columns: Int, tiers: Int, port: Port?) {
  live left = -178.0
  live right = width_of(columns) + 362.0
  live rail = rail_y(tiers)

  for x in [@left, @right] key x.to_int_clamped() {
    <path class="lattice" d={zigzag(x - 11.0, @rail, 22.0, quay_y - @rail, is_upright: true)}/>
    <path
      class="steel"
      d="M {x - 11.0} {@rail - 6.0} V {quay_y} M {x + 11.0} {@rail - 6.0} V {quay_y}"
    />
    <rect class="foot" x={x - 26.0} y={quay_y - 14.0} width="52" height="14" rx="3"/>
  }
  <path class="lattice" d={zigzag(@left - 30.0, @rail - 28.0, 22.0, @right - @left + 60.0)}/>
  <rect class="steel" x={@left - 30.0} y={@rail - 28.0} width={@right - @left + 60.0} height="22"/>
  if port is some(here) {
    <g
      class="sign port-{here.name}"
      transform="translate({width_of(columns) / 2.0} {@rail - 42.0})"
    >
      <rect x="-125" y="-21" width="250" height="42" rx="9"/>
      <text y="9">"{here.number()} · {here.title}"</text>
    </g>
  }
}

// The braces of a girder that starts at (x, y).
fn zigzag(x: F64, y: F64, depth: F64, length: F64, is_upright: Bool = false) -> Text {
  bays = (length / depth).to_int_clamped(1, 200)
  var path = "M {x} {y}"
  for bay in 1..=bays {
    (along, across) = (length * F64(bay) / F64(bays), depth * F64(bay % 2))
    path.add(if is_upright { " L {x + across} {y + along}" } else { " L {x + along} {y + across}" })
  }

  path
}

// The trolley at `x`, with its cables down to the clamp, which would hold a container at `hook`.
pub view Hoist(x: F64, hook: Spot, tiers: Int) {
  live rail = rail_y(tiers)
  live clamp_y = hook.y - cell_height / 2.0 * hook.scale - 8.0

  <path
    class="cables"
    d="M {x - 15.0} {@rail} L {hook.x - 9.0} {@clamp_y} M {x + 15.0} {@rail} L {hook.x + 9.0} {@clamp_y}"
  />
  <g class="trolley" transform="translate({x.round_to(1)} {@rail})">
    <rect class="cab" x="-32" y="-9" width="64" height="24" rx="5"/>
    <rect class="cab-window" x="-24" y="0" width="22" height="9" rx="2"/>
    <circle class="wheel" cx="-20" cy="-12" r="6"/>
    <circle class="wheel" cx="20" cy="-12" r="6"/>
  </g>
  <g transform={hook.transform()}>
    <path class="clamp" d="M -27 -19 v -8 h 12 l 4 -7 h 22 l 4 7 h 12 v 8 h -4 v -3 h -46 v 3 Z"/>
  </g>
}
