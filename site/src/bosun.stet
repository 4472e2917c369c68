// The bosun's search, which sets the bill to beat and gives advice. It proposes a column for each
// container, and the game's own rules then load and price that plan.
import ./bill { ashore_fee, lift_fee }
import ./cargo { Container }
import ./hold { Column, Hold }
import ./loading { Loading }

// How many drafts are kept after each container. A wider search is better, and slower.
const beam_width = 150

// With no more than this many containers to load, every draft is kept.
const few_containers = 3

// All that matters about a column for what's dropped on it later. `dug_at` has a bit for each port
// at which any of its containers comes out, whether to be delivered or lifted aside.
data Stack { height: Int = 0, dug_at: u8 = 0 }

// One state of the search: the columns chosen so far, what they cost, and the stacks that they
// make. The columns of a finished draft are a plan.
data Draft { stacks: List<Stack>, columns: List<Column> = [], cost: Int = 0 }

// Finishes this loading as the bosun would.
pub fn stow(take loading: Loading) -> Loading {
  for column in plan_for(loading) {
    _ = loading.release_at(column) else panic("his plan keeps to the hold")
  }

  loading
}

// A column for each container that's still to load, apart from any that he'd leave ashore.
pub fn plan_for(loading: Loading) -> List<Column> { best_draft(loading).columns }

fn best_draft(loading: Loading) -> Draft {
  var drafts: List<Draft> = [Draft { stacks: stacks_in(loading.hold) }]
  for container in loading.waiting {
    drafts = drafts.flat_map(draft => draft.next_steps(container, loading.hold.tiers))
    if loading.waiting.size > few_containers { drafts = most_promising(drafts) }
  }

  drafts.min_by(draft => draft.cost) else panic("every draft has a next step")
}

fn stacks_in(hold: Hold) -> List<Stack> {
  var draft = Draft { stacks: List.filled(hold.columns, Stack {}) }
  for box in hold.stowed {
    draft = draft.with_drop(box.container, box.column, hold.tiers) else panic("it was stowed firm")
  }

  draft.stacks
}

// Of the drafts that leave the hold in the same state, only the cheapest is kept.
fn most_promising(drafts: [Draft]) -> List<Draft> {
  ranks = List.filled_by(drafts.size, at => (drafts[at].cost + drafts[at].risk(), at))
  var kept = List<Draft>(), seen = Set<List<Stack>>()
  for (_, at) in ranks.sorted() {
    if kept.size == beam_width { break }
    if seen.has(drafts[at].stacks) { continue }
    seen.add(drafts[at].stacks)
    kept.push(drafts[at])
  }

  kept
}

// A guess, in dollars, at the trouble ahead. Early ports on top and uneven stacks both add to it.
fn Draft.risk(self) -> Int {
  var risk = 0
  for at, stack in @stacks {
    for port in 0..4 {
      if (stack.dug_at >> port) & 1 == 1 { risk += 5 * (4 - port) }
    }

    if at > 0 and stack.height != @stacks[at - 1].height { risk += 10 }
  }

  risk
}

fn Draft.next_steps(self, container: Container, tiers: Int) -> List<Draft> {
  var steps = List<Draft>()
  for column in 0..=@stacks.size - container.length {
    if @with_drop(container, column, tiers) is some(step) { steps.push(step) }
  }

  if steps.is_empty() { steps.push(Draft { ..self, cost: @cost + ashore_fee }) }
  steps
}

fn Draft.with_drop(self, container: Container, column: Int, tiers: Int) -> Draft? {
  end = column + container.length
  floor = @stacks[column].height
  if floor == tiers or @stacks[end - 1].height != floor { return none }

  var dug_below: u8 = 0
  for stack in @stacks[column..end] {
    if stack.height > floor { return none }
    dug_below |= stack.dug_at
  }

  own_port: u8 = 1 << Int(container.port)
  lifted_at = dug_below & (own_port - 1)
  var stacks = copy @stacks
  for edit stack in stacks[column..end] {
    stack.height = floor + 1
    stack.dug_at |= lifted_at | own_port
  }

  Draft {
    stacks,
    columns: copy @columns + [column],
    cost: @cost + lift_fee * lifted_at.count_ones(),
  }
}
