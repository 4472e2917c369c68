// The drawing of the ship, with her side cut away to show the hold.
import ./containers { Crate }
import ./hold { Stowed }
import ./layout { floor_of, spot_of, width_of }

const deck = -84.0

pub view Ship(columns: Int, tiers: Int, stowed: List<Stowed>) {
  live width = width_of(columns)

  <Deckhouse/>
  <Hull width={@width}/>
  <Guides columns={columns} tiers={tiers}/>
  for box in stowed key box.container.id {
    if box.is_propped { <Props box={box} stowed={stowed}/> }
    <Crate class="stowed" data-id={box.container.id} container={box.container} spot={spot_of(box)}/>
  }
}

// Timber under each end of a container that has lost its support, down to whatever is below.
view Props(box: Stowed, stowed: List<Stowed>) {
  for column in [box.column, box.last_column()] {
    below = stowed.filter(it => it.tier < box.tier and it.fills(column, it.tier))
    base = below.map(it => it.tier + 1).max() else 0
    for tier in base..box.tier {
      <path
        class="prop"
        d="M {width_of(column) + 14.0} {floor_of(tier) - 2.0} v -40 h 32 v 40 Z l 32 -40 m 0 40 l -32 -40"
      />
    }
  }
}

view Hull(width: F64) {
  <path class="mast" d="M {width + 62.0} {deck - 20.0} v -84 m -14 22 h 28"/>
  <path class="flag" d="M {width + 60.0} {deck - 104.0} l -30 8 l 30 8 Z"/>
  <path
    class="hull"
    d="M -132 {deck} H {width + 16.0} l 14 -24 H {width + 128.0} Q {width + 88.0} -40 {width + 66.0} 46 H -84 Q -128 10 -132 {deck} Z"
  />
  <path class="keel" d="M -109 12 H {width + 75.5} L {width + 66.0} 46 H -84 Q -99 33 -109 12 Z"/>
  <path class="stripe" d="M -130 {deck + 12.0} H {width + 20.0} l 14 -24 H {width + 120.0}"/>
  <path class="anchor" d="M {width + 62.0} -72 v 26 m -7 -19 h 14 m -19 11 q 12 16 24 0"/>
  for x in [-104, -76, -48] { <circle class="porthole" cx={x} cy="-42" r="7"/> }
}

view Deckhouse() {
  <g transform="translate(-120 {deck})">
    for puff in 0..3 {
      <circle class="smoke" cx="26" cy="-156" r="11" style.animation-delay="{-puff}s"/>
    }
    <path class="funnel" d="M 10 -100 l 4 -50 h 26 l 4 50 Z"/>
    <path class="funnel-band" d="M 12.5 -132 h 29 l 1 12 h -31 Z"/>
    <path class="mast" d="M 72 -104 v -36 m -11 10 h 22"/>
    <path class="cabin" d="M 0 0 v -68 h 6 v -36 h 94 l -8 36 v 68 Z"/>
    <path class="trim" d="M 0 -104 h 104 M -4 -68 h 100 M 0 -34 h 92"/>
    <path class="window" d="M 40 -94 h 52 l -3.5 16 h -48.5 Z"/>
    for x in [12, 38, 64] {
      <path class="window" d="M {x} -58 h 15 v 13 h -15 Z M {x} -24 h 15 v 13 h -15 Z"/>
    }
  </g>
}

// The hold's walls, and the grid of cells between them.
view Guides(columns: Int, tiers: Int) {
  live width = width_of(columns)
  live top = floor_of(tiers)

  <rect class="backdrop" y={@top} width={@width} height={-@top}/>
  <rect class="below-deck" y={deck} width={@width} height={-deck}/>
  for column in 1..columns { <path class="grid" d="M {width_of(column)} 0 V {@top}"/> }
  for tier in 1..tiers { <path class="grid" d="M 0 {floor_of(tier)} H {@width}"/> }
  <path class="load-line" d="M 0 {@top} H {@width}"/>
  <path class="walls" d="M -13 {@top - 14.0} l 10 14 V 3 H {@width + 3.0} V {@top} l 10 -14"/>
}
