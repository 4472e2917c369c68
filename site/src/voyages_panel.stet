// The list of voyages to choose from.
import locale
import time
import ./bill { dollars }
import ./charters { Charter, Route, daily, surprise, surprise_seeds }
import ./controls
import ./game
import ./panels { PanelDialog, PanelTitle }
import ./saved_logbook
import ./stars { StarRow }

pub view VoyagesPanel() {
  var today = locale.local_date(Clock.now()) else time.date(Clock.now())
  var seed = Random.below(surprise_seeds)

  <PanelDialog aria-label="Voyages" class="voyages">
    <PanelTitle>"Voyages"</PanelTitle>
    <ul>
      for route in Route.all { <Ticket charter={route.charter()} name={route.title}/> }
      <Ticket charter={daily(@today)} name="Today's Cargo"/>
      <Ticket charter={surprise(@seed)} name="Surprise Cargo"/>
    </ul>
  </PanelDialog>
}

view Ticket(charter: Charter, name: Str) {
  live is_current = charter.booking.is_same_unless_surprise(game.booking)

  <li>
    <button
      class="plain ticket sky-{charter.sky.name}"
      aria-current={if @is_current { "true" }}
      autofocus={@is_current}
      on.click={controls.play_on_or_start_asking_first(charter)}
    >
      <Thumbnail columns={charter.columns} tiers={charter.tiers}/>
      <strong>{name}</strong>
      <small>"{charter.counts.sum()} containers"</small>
      <small class="record">
        if saved_logbook.current.best_for(charter.booking) is some(best) {
          <StarRow count={best.stars}/>"Best {dollars(best.total)}"
        } else if charter.booking.record_key() is none {
          "New every time"
        } else {
          "Not sailed yet"
        }
      </small>
    </button>
  </li>
}

// The ship under this voyage's sky, with a hold of the right shape.
view Thumbnail(columns: Int, tiers: Int) {
  live half = columns * 4

  <svg viewBox="-75 -52 150 66" aria-hidden="true">
    <path class="cabin" d="M {-@half - 14} -10 v -15 h 3 v -6 h 4 v 6 h 4 v 15 Z"/>
    <path class="hull" d="M {-@half - 17} -11 H {@half + 17} l -8 19 H {-@half - 11} Z"/>
    for tier in 0..tiers {
      <path class="cells" d="M {-@half + 1} {-tier * 7 - 2} h {2 * @half - 1}"/>
    }
    <rect class="sea" x="-75" y="5" width="150" height="10"/>
  </svg>
}
