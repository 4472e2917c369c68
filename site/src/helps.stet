// The buttons for the helps that the player can pay for, and the keys that do the same.
import widgets/shortcuts { Command }
import ./bill { advice_fee, dollars, undo_fee }
import ./controls
import ./game

pub table Help | caption: Str | fee: Int {
  ask          | "Bosun"      | advice_fee
  undo         | "Undo"       | undo_fee
}

pub const help_commands: List<Command<Help>> = [
  Command { id: :ask, label: "Ask the bosun", keys: "b" },
  Command { id: :undo, label: "Undo", keys: "u" },
]

fn is_offered(help: Help) -> Bool {
  match help {
    :ask => game.can_ask
    :undo => game.can_undo
  }
}

// The main button gets the focus, so that Space drops afterwards, and doesn't buy another.
pub fn buy(help: Help) {
  if not is_offered(help) { return }
  match help {
    :ask => game.ask_bosun()
    :undo => game.undo()
  }

  controls.return_to_game()
}

pub view HelpButtons() {
  <div class="helps" on.mousedown.prevent={}>
    for command in help_commands key command.id {
      <button
        aria-label="{command.label}, {dollars(command.id.fee)}"
        data-tip={command.label}
        data-tip-keys={command.keys.upper_ascii()}
        disabled={not is_offered(command.id)}
        on.click={buy(command.id)}
      >
        <span>{command.id.caption}</span> <b>{dollars(command.id.fee)}</b>
      </button>
    }
  </div>
}
