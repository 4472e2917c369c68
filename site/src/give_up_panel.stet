// The question that's asked before a game under way is thrown away.
import ./charters { Charter }
import ./controls
import ./game
import ./panels { PanelDialog }

const question = "Give up this game?"

pub view GiveUpPanel(next: Charter) {
  <PanelDialog
    aria-label={question}
    aria-describedby="what-is-lost"
    class="give-up"
    on.close={controls.return_to_game()}
  >
    <h2>{question}</h2>
    <p id="what-is-lost">
      "Your stow of {game.charter.title} will be lost, and you'll start "
      if next.booking.is_same_even_if_surprise(game.booking) {
        "it again."
      } else {
        "{next.title}."
      }
    </p>
    <div class="choices">
      <button class="primary" autofocus on.click={controls.return_to_game()}>"Keep playing"</button>
      <button on.click={controls.give_up_and_start_at_once(next)}>"Give up"</button>
    </div>
  </PanelDialog>
}
