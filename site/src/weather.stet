// The sky and the sea. They reach far past the picture's edges, and take their colors from
// style.css.
import random

const reach = 4000.0
const horizon = -40.0

// `distance` is how far the ship has sailed, which slides the clouds by a little.
pub view Sky(distance: F64) {
  <defs>
    <linearGradient id="sky" gradientUnits="userSpaceOnUse" x1="0" y1="-620" x2="0" y2={horizon}>
      <stop class="zenith" offset="0"/>
      <stop class="skyline" offset="1"/>
    </linearGradient>
  </defs>
  <rect fill="url(#sky)" x={-reach} y={-reach} width={2.0 * reach} height={reach}/>
  <path class="stars" d={stars}/>
  <g class="sun"><circle r="74" opacity="0.25"/><circle r="46"/></g>
  <g transform="translate({(-distance * 0.06).round_to(1)} 0)">
    <g class="clouds">
      for i in 0..14 {
        <path
          transform="translate({i * 330 - 1500} {-270 - i * 97 % 290}) scale({0.7 + F64(i * 7 % 5) * 0.16})"
          d="M 0 0 a 20 20 0 0 1 14 -36 a 34 34 0 0 1 62 -14 a 26 26 0 0 1 42 16 a 17 17 0 0 1 4 34 Z"
        />
      }
    </g>
  </g>
  <rect class="far-sea" x={-reach} y={horizon} width={2.0 * reach} height={reach}/>
}

const stars = scatter_stars()

fn scatter_stars() -> Text {
  var rng = random.new(5), path = ""
  for _ in 0..260 {
    path.add("M {rng.between(-900, 1600)} {rng.between(-1100, -130)} h 0.1 ")
  }

  path
}

const wave_length = 120.0
const swell = "M {-reach} 0 q 30 -9 60 0" + " t 60 0".repeat(132) + " V {reach} H {-reach} Z"

// One row of waves. The nearer that it is, the faster it slides by.
pub view Waves(row: Int, y: F64, distance: F64) {
  live slide = (-distance * (0.25 + 0.1 * F64(row)) + 45.0 * F64(row)).floor_mod(wave_length)

  <g transform="translate({@slide.round_to(1)} {y})"><path class="waves row-{row}" d={swell}/></g>
}

pub view Rain() {
  <defs>
    <pattern id="rain" width="120" height="240" patternUnits="userSpaceOnUse">
      <path class="drops" d="M 20 10 l -6 24 M 84 62 l -6 24 M 46 126 l -6 24 M 108 190 l -6 24"/>
    </pattern>
  </defs>
  <rect class="rain" fill="url(#rain)" x="-1500" y="-1900" width="4000" height="2600"/>
}
