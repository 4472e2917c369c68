// The marker that shows where the container would land if it were let go now, and at what cost.
import ./bill { dollars }
import ./containers { Paintwork, plate_size }
import ./fall { Fall }
import ./forecast { Forecast, forecast }
import ./game
import ./hold { Fit, Stowed, has_footing }
import ./layout { cell_height, cell_width, clearance, floor_of, spot_of, width_of }
import ./loading { Landing }
import ./voyage { trapped_by }

pub view Marker(landing: Landing) {
  live box = landing.box
  live trapped = if landing.fit == :firm { trapped_by(@box, game.loading.hold) } else { [] }
  live outcome = forecast(game.loading, @box)
  live tone: Literal = if landing.fit != :firm or @outcome.stranded > 0 {
    "bad"
  } else if @outcome.cost > 0 {
    "costly"
  } else {
    "free"
  }

  <g class={@tone}>
    <path
      class="path"
      d={flight_path(Fall { pose: game.pose, landing, tiers: game.charter.tiers })}
    />
    for under in @trapped key under.container.id { <Outline box={under} class="trapped"/> }
    <g class="ghost" transform={spot_of(@box).transform()}>
      <Paintwork container={@box.container}/>
    </g>
    <Outline box={@box} class="marker"/>
    if landing.fit == :unsupported { <LooseEnds box={@box}/> }
    if warning(landing.fit, @outcome) is some(words) { <Label box={@box} words={words}/> }
  </g>
}

fn warning(fit: Fit, outcome: Forecast) -> Text? {
  match fit {
    :unsupported => "No support"
    :too_high => "Too high"
    :firm if outcome.stranded > 0 => "Strands {outcome.stranded}: +{dollars(outcome.cost)}"
    :firm if outcome.cost > 0 => "+{dollars(outcome.cost)}"
    :firm => none
  }
}

fn flight_path(fall: Fall) -> Text {
  steps = 14
  points = List.filled_by(steps + 1, step => fall.spot_at(fall.seconds() * F64(step) / F64(steps)))
  lowest = spot_of(fall.landing.box).y - cell_height / 2.0
  "M " + points.map(it => "{it.x.round_to(1)} {min(it.y, lowest).round_to(1)}").join(" L ")
}

view Outline(box: Stowed, ...rect) {
  <rect
    x={width_of(box.column)}
    y={floor_of(box.tier + 1)}
    width={width_of(box.container.length)}
    height={cell_height}
    rx="4"
    ...
  />
}

// A cross under each end that has nothing to stand on.
view LooseEnds(box: Stowed) {
  for column in [box.column, box.last_column()] {
    if not has_footing(game.loading.hold.stowed, column, box.tier) {
      (x, y) = (width_of(column) + cell_width / 2.0, floor_of(box.tier) + cell_height / 2.0)
      <path class="loose-end" d="M {x - 8.0} {y - 8.0} l 16 16 m 0 -16 l -16 16"/>
    }
  }
}

// The lowest tier over `box` in which a label this wide is clear of every stowed container's
// number.
fn label_tier(box: Stowed, width: F64, stowed: [Stowed]) -> Int {
  near = stowed.filter(it => (spot_of(it).x - spot_of(box).x).abs() <= (width + plate_size) / 2.0)
  var tier = box.tier + 1
  while near.any(it => it.tier == tier) { tier += 1 }
  tier
}

// The y of the highest that a label's middle goes. A long container that tilts as it swings still
// passes over it.
fn label_ceiling(tiers: Int) -> F64 { floor_of(tiers) - clearance + 14.0 }

view Label(box: Stowed, words: Str) {
  live width = F64(words.size) * 10.5 + 20.0
  live tier = label_tier(box, @width, game.loading.hold.stowed)
  live y = max(floor_of(@tier) - 17.0, label_ceiling(game.charter.tiers))

  <g class="label" transform="translate({spot_of(box).x} {@y})">
    <rect x={-@width / 2.0} y="-12" width={@width} height="24" rx="12"/>
    <text y="6">{words}</text>
  </g>
}
