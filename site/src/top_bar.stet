// The bar over the picture, with the ports in order and the fees.
import ./bill { dollars, lift_fee }
import ./cargo { Port }
import ./game

pub view TopBar() {
  <header>
    <hgroup><h1>"First Port on Top"</h1><p>{game.charter.title}</p></hgroup>
    <ol aria-label="Ports of call">
      for call in game.calls key call.port { <Stop port={call.port} lifts={call.count(:lifted)}/> }
    </ol>
    <dl>
      <div><dt>"Fees due"</dt><dd class="fees">{dollars(game.bill.total())}</dd></div>
      <div><dt>"Par"</dt><dd class="par">{dollars(game.par)}</dd></div>
    </dl>
  </header>
}

view Stop(port: Port, lifts: Int) {
  <li class="port-{port.name}">
    <b>"{port.number()}"</b>
    <span class="name">{port.title}</span>
    <small class.charged={lifts > 0}>{dollars(lifts * lift_fee)}</small>
  </li>
}
