// The bill, which is shown when the voyage ends.
import fields
import extra/data_table
import widgets/toasts
import ./address
import ./bill { Bill, advice_fee, ashore_fee, bad_drop_fee, dollars, lift_fee, undo_fee }
import ./controls
import ./game
import ./panels { PanelDialog }
import ./rating { postcard, stars_for, verdict }
import ./stars { StarRow }
import ./voyage { Call }

data Line { item: Text, count: Int, fee: Text }
Line is fields.Fields

fn lines_of(calls: [Call], bill: Bill) -> List<Line> {
  var lines = calls.map(call => line("Lifts at {call.port.title}", call.count(:lifted), lift_fee))
  if bill.bad_drops > 0 { lines.push(line("Bad drops", bill.bad_drops, bad_drop_fee)) }
  if bill.left_ashore > 0 {
    lines.push(line("Left ashore", bill.left_ashore, ashore_fee))
  }

  if bill.advice > 0 { lines.push(line("Advice", bill.advice, advice_fee)) }
  if bill.undos > 0 { lines.push(line("Undos", bill.undos, undo_fee)) }
  lines
}

fn line(item: Str, count: Int, fee_each: Int) -> Line {
  Line { item, count, fee: dollars(count * fee_each) }
}

pub view BillPanel() {
  live total = game.bill.total()

  // The focus starts on a button at the foot, which would scroll a long bill past its stars.
  task show_the_stars { Window.scroll("bill", 0, 0) }

  <PanelDialog id="bill" aria-label="The bill" class="bill">
    <hgroup>
      if game.is_bosuns {
        <h2>"The bosun's bill"</h2>
      } else {
        <StarRow class="stars" count={stars_for(@total, game.par)}/>
        <h2>{verdict(@total, game.par)}</h2>
      }
      <p>"{game.charter.title}, par {dollars(game.par)}"</p>
    </hgroup>
    <Lines/>
    <p class="total"><span>"Total"</span> <span>{dollars(@total)}</span></p>
    <Choices/>
  </PanelDialog>
}

view Choices() {
  <div class="choices">
    if game.booking.next_route() is some(route) {
      <button class="primary" autofocus on.click={controls.start_asking_first(route.charter())}>
        "Next: {route.title}"
      </button>
    } else {
      <button class="primary" autofocus on.click={panels.open(:voyages)}>"Choose a voyage"</button>
    }
    <button on.click={controls.start_asking_first(game.charter)}>"Try again"</button>
    if not game.is_bosuns {
      <button on.click={game.show_bosuns_stow()}>"Bosun's stow"</button>
      <button on.click={copy_result()}>"Copy result"</button>
    }
  </div>
}

view Lines() {
  live columns = [
    data_table.column("item", "Item", sortable: false),
    data_table.column("count", "Count", sortable: false, numeric: true),
    data_table.column("fee", "Fee", sortable: false, numeric: true),
  ]
  live table = data_table.table(lines_of(game.calls, game.bill), it => it.item, @columns)

  <data_table.Table table={@table} label="Fees" cards={false}/>
}

action copy_result() {
  skip if running

  text = postcard(game.charter.title, game.loading.hold, game.bill.total(), game.par)
  if await Clipboard.write("{text}\n{address.link_for(game.booking)}") {
    toasts.show("Copied, with a picture of your hold.", kind: :success)
  } else {
    toasts.show("This browser wouldn't copy it.", kind: :error)
  }
}
