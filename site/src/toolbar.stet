// The buttons at the end of the top bar, and the keys that do the same.
import icons { Icon }
import widgets/shortcuts { Command }
import ./controls
import ./game
import ./panels
import ./settings

pub type Order = voyages | start_over | mute | how_to_play

pub const toolbar_commands: List<Command<Order>> = [
  Command { id: :voyages, label: "Voyages", keys: "v" },
  Command { id: :start_over, label: "Start over", keys: "r" },
  Command { id: :mute, label: "Mute", keys: "m" },
  Command { id: :how_to_play, label: "How to play", keys: "?" },
]

pub fn carry_out(order: Order) {
  match order {
    :voyages => panels.open(:voyages)
    :start_over => controls.start_asking_first(game.charter)
    :mute => settings.set_muted(not settings.is_muted)
    :how_to_play => panels.open(:how_to_play)
  }
}

fn icon_for(order: Order) -> icons.Drawing {
  match order {
    :voyages => icons.map
    :start_over => icons.rotate_ccw
    :mute => if settings.is_muted { icons.volume_x } else { icons.volume_2 }
    :how_to_play => icons.circle_question_mark
  }
}

// A mouse leaves the focus where it is, so that Space goes on dropping.
pub view Toolbar() {
  <div class="toolbar" on.mousedown.prevent={}>
    for command in toolbar_commands key command.id {
      <button
        class={if command.id == :voyages { "labeled" } else { "ghost icon" }}
        aria-label={command.label}
        aria-pressed={if command.id == :mute { settings.is_muted }}
        data-tip={command.label}
        data-tip-keys={command.keys.upper_ascii()}
        on.click={carry_out(command.id)}
      >
        <Icon name={icon_for(command.id)}/>
        if command.id == :voyages { <span>{command.label}</span> }
      </button>
    }
  </div>
}
