// The drawings of the home port and the five ports of call. Each has its origin on the quay, behind
// the middle of the ship.
import ./cargo { Port }

// The land behind the quay. `port` is none at home. The landmarks keep `margin` from the middle, so
// that the ship doesn't hide them.
pub view Coast(port: Port?, margin: F64) {
  <g class="coast coast-{port?.name else "home"}">
    <path class="far" d={skyline(port)}/>
    <path
      class="near"
      d="M -1300 0 Q -1000 -130 -720 -84 T -200 -70 T 380 -96 T 900 -80 T 1300 0 Z"
    />
    <g transform="translate({-margin} 0) scale(0.85)"><Landmark port={port}/></g>
    if port is not none {
      <g transform="translate({margin} 0)"><Landmark port={port}/></g>
    }
    <g transform="scale(0.6)">
      for i in 0..52 if i % 7 != 3 {
        <House x={i * 62 - 1600} height={32 + i * i * 7 % 37} shade={i % 3}/>
      }
    </g>
  </g>
}

table skyline(port: Port?) -> Str {
  none             => "M -1300 0 Q -900 -260 -520 -170 T 200 -190 T 860 -170 T 1300 0 Z"
  some(:redcliff)  => "M -1250 0 l 90 -190 h 240 l 30 -70 h 380 l 50 120 h 330 l 40 -90 h 420 l 30 60 h 260 l 40 -110 h 260 l 100 280 Z"
  some(:goldsand)  => "M -1300 0 Q -950 -120 -760 -230 Q -560 -110 -300 -130 Q 0 -170 160 -240 Q 380 -120 640 -210 Q 900 -90 1300 0 Z"
  some(:greenholm) => "M -1300 0 C -1000 -330 -720 -330 -460 -160 C -200 -300 60 -300 260 -170 C 560 -340 940 -320 1300 0 Z"
  some(:bluehaven) => "M -1300 0 l 330 -300 l 130 110 l 210 -190 l 260 240 l 190 -130 l 220 120 l 330 -220 l 190 180 l 170 -120 l 570 310 Z"
  some(:violet)    => "M -1100 0 v -150 h 130 v -80 h 110 v 110 h 120 v -190 h 90 v 140 h 170 v -70 h 130 v 100 h 240 v -120 h 120 v 90 h 230 v -130 h 100 v 140 h 130 v -90 h 120 v -70 h 90 v 180 h 170 v -60 h 200 v 200 Z"
}

view House(x: Int, height: Int, shade: Int) {
  <g class="house shade-{shade}" transform="translate({x} {-height})">
    <rect class="wall" width="50" height={height}/>
    <path class="roof" d="M -4 0 l 29 -20 l 29 20 Z"/>
    <path class="panes" d="M 10 9 h 10 v 11 h -10 Z M 30 9 h 10 v 11 h -10 Z"/>
  </g>
}

view Landmark(port: Port?) {
  match port {
    none => <ClockTower/>
    some(:redcliff) => <Lighthouse/>
    some(:goldsand) => <Palms/>
    some(:greenholm) => <Windmill/>
    some(:bluehaven) => <Pines/>
    some(:violet) => <Palace/>
  }
}

view ClockTower() {
  <path class="wall" d="M -28 0 v -196 h 56 v 196 Z"/>
  <path class="roof" d="M -36 -196 l 36 -56 l 36 56 Z"/>
  <circle class="panes" cy="-162" r="18"/>
  <path class="line" d="M 0 -174 v 12 l 9 6"/>
}

view Lighthouse() {
  <path class="wall" d="M -32 0 l 14 -220 h 36 l 14 220 Z"/>
  <path class="roof" d="M -27 -80 l 2 -34 h 50 l 2 34 Z M -22.5 -150 l 2 -34 h 41 l 2 34 Z"/>
  <rect class="lamp" x="-13" y="-250" width="26" height="26"/>
  <path class="roof" d="M -26 -218 v -8 h 52 v 8 Z M -19 -249 l 19 -20 l 19 20 Z"/>
}

view Palms() {
  for (x, y) in [(-34, -200), (46, -150)] key x {
    <path class="trunk" d="M {x / 3} 0 Q {x / 4} {y / 2} {x} {y}"/>
    for angle in [-20, 25, 80, 135, 180] {
      <path
        class="leaves"
        transform="translate({x} {y}) rotate({-angle})"
        d="M 0 0 q 32 -24 66 4 q -34 -2 -66 -4"
      />
    }
  }
}

view Windmill() {
  <path class="wall" d="M -38 0 l 16 -170 h 44 l 16 170 Z"/>
  <path class="roof" d="M -27 -168 q 27 -52 54 0 Z"/>
  <g transform="translate(0 -172)">
    <g class="sails">
      for angle in [20, 110, 200, 290] {
        <path transform="rotate({angle})" d="M 0 -2 h 92 v 22 h -68 v -18 h -24 Z"/>
      }
    </g>
  </g>
}

view Pines() {
  for (x, y) in [(-50, -170), (56, -150), (0, -230)] key x {
    <path
      class="leaves"
      d="M {x} {y} l 26 54 h -12 l 24 52 h -14 L {x + 50} 0 h -100 L {x - 24} {y + 106} h -14 l 24 -52 h -12 Z"
    />
    <path class="wall" d="M {x} {y} l 14 29 l -14 -6 l -14 6 Z"/>
  }
}

view Palace() {
  <path class="wall" d="M -66 0 v -120 h 22 v 30 h 14 v -80 h 60 v 80 h 14 v -30 h 22 v 120 Z"/>
  <path
    class="roof"
    d="M -32 -168 c -20 -44 26 -50 32 -84 c 6 34 52 40 32 84 Z M -70 -120 l 15 -38 l 15 38 Z M 40 -120 l 15 -38 l 15 38 Z"
  />
  <path class="panes" d="M -9 -118 v -24 a 9 9 0 0 1 18 0 v 24 Z"/>
}

pub view Quay() {
  <rect class="quay" x="-1320" width="2640" height="44" rx="6"/>
  <path class="coping" d="M -1320 3 H 1320"/>
  <path class="piles" d="M -1300 26 H 1300"/>
}
