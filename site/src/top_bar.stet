// The bar over the picture, with the ports in order and the fees.
import ./bill { Bill, dollars, lift_fee }
import ./cargo { Port }
import ./game
import ./playback
import ./toolbar { Toolbar }

// While she's loading, these are the lifts to expect. Once she has sailed, they're those made so
// far.
fn lifts_at(port: Port) -> Int {
  if playback.has_sailed { playback.lifts_at(port) } else { game.calls[Int(port)].count(:lifted) }
}

pub view TopBar() {
  live fees = Bill { ..game.bill, lifts: Port.all.sum(port => lifts_at(port)) }.total()

  <header class="top-bar">
    <hgroup><h1>"First Port on Top"</h1><p>{game.charter.title}</p></hgroup>
    <ol aria-label="Ports of call">
      for port in Port.all { <Stop port={port}/> }
    </ol>
    <dl>
      <div>
        <dt>
          if playback.has_sailed { "Fees paid" } else { "Fees due" }
        </dt>
        <dd class="fees">{dollars(@fees)}</dd>
      </div>
      <div><dt>"Par"</dt><dd class="par">{dollars(game.par)}</dd></div>
    </dl>
    <Toolbar/>
  </header>
}

view Stop(port: Port) {
  live lifts = lifts_at(port)

  <li class="port-{port.name}" aria-current={if playback.beat?.port == some(port) { "step" }}>
    <b>"{port.number()}"</b>
    <span class="name">{port.title}</span>
    <small class.charged={@lifts > 0}>{dollars(@lifts * lift_fee)}</small>
  </li>
}
