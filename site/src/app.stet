// First Port on Top: load a ship from a swaying crane, and then watch her deliver.
import widgets/shortcuts
import widgets/toasts
import widgets/tooltips
import ./address
import ./advice { Figure }
import ./bill_panel { BillPanel }
import ./controls
import ./dock { Dock }
import ./game
import ./give_up_panel { GiveUpPanel }
import ./helps { buy, help_commands }
import ./history
import ./how_to_play_panel { HowToPlayPanel }
import ./panels
import ./stage { Stage }
import ./toolbar { carry_out, toolbar_commands }
import ./top_bar { TopBar }
import ./voyages_panel { VoyagesPanel }

task open_first_voyage {
  game.resume_saved_game()
  await address.follow_link()
}

view Page() {
  if history.is_out_of_date { <p class="dark" role="status">"Loading…"</p> } else { <Game/> }
}

view Game() {
  var toolbar_keys = shortcuts.Listener()
  var help_keys = shortcuts.Listener()

  <main
    class="game dark"
    on.keydown={
      if @toolbar_keys.press(event, toolbar_commands) is some(order) and not event.repeat {
        carry_out(order)
      }
      if @help_keys.press(event, help_commands) is some(help) and not event.repeat { buy(help) }
    }
    on.keydown.space.prevent={if not event.repeat { controls.take_step() }}
  >
    <TopBar/>
    <div class="picture"><Stage/><Figure/></div>
    <Dock/>
    match panels.current {
      some(:bill) => <BillPanel/>
      some(:voyages) => <VoyagesPanel/>
      some(:how_to_play) => <HowToPlayPanel/>
      some(:give_up(next)) => <GiveUpPanel next={next}/>
      none => {}
    }
    <toasts.ToastList/>
    <tooltips.Tooltips/>
  </main>
}
