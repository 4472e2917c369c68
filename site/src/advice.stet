// What's shown while the bosun's advice stands: his mark in the hold, and his figure under it.
import ./bill { dollars }
import ./game
import ./hold { Stowed }
import ./layout { cell_height, spot_of, width_of }

// It's a solid frame round an anchor, and is small enough to show inside the marker's dashes.
pub view BosunsMark(place: Stowed) {
  live width = width_of(place.container.length) - 12.0
  live height = cell_height - 12.0

  <g class="bosuns-mark" transform={spot_of(place).transform()}>
    <rect x={-@width / 2.0} y={-@height / 2.0} width={@width} height={@height} rx="3"/>
    <path d="M 0 -10 V 10 M -6 -5 H 6 M -11 2 Q -9 10 0 10 Q 9 10 11 2"/>
  </g>
}

// This is always on the page, so that a screen reader hears it fill, and hears the figure change.
pub view Figure() {
  <div class="advice" aria-live="polite" aria-atomic="true">
    if game.advice is some(advice) {
      <p>
        <span class="sr-only">"The mark is at {place_name(advice.place)}. "</span>
        "Bosun's figure " <b class="figure">{dollars(advice.figure)}</b>
      </p>
    }
  </div>
}

fn place_name(place: Stowed) -> Text {
  (first, last) = (place.column + 1, place.last_column() + 1)
  columns = if first == last { "column {first}" } else { "columns {first} to {last}" }
  "{columns} from the left, tier {place.tier + 1}"
}
