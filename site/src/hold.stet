// The ship's hold: a grid of cells, whose columns count from the stern and tiers from the floor.
import ./blocking { covers, fates_at }
import ./cargo { Container, Port, max_length }

pub const max_columns = 12
const max_tiers = 6

pub type Columns = Int where max_length <= it <= max_columns
pub type Column = Int where 0 <= it < max_columns
pub type Tiers = Int where 1 <= it <= max_tiers

// A container in its place. `column` is that of its left end. It's propped if the crew has put
// timber under it, in place of cargo that has been delivered.
pub data Stowed { container: Container, column: Column, tier: Size, is_propped: Bool = false }

pub fn Stowed.last_column(self) -> Int {
  claim @fills(result, @tier) and not @fills(result + 1, @tier)

  @column + @container.length - 1
}

pub fn Stowed.fills(self, column: Int, tier: Int) -> Bool {
  @tier == tier and @column <= column < @column + @container.length
}

pub fn Stowed.shares_column(self, other: Stowed) -> Bool {
  claim result == (any column: Int { @fills(column, @tier) and other.fills(column, other.tier) })

  @column <= other.last_column() and other.column <= @last_column()
}

// A container and its columns, which don't change during a voyage, though its tier may.
pub spec data Footprint { container: Container, column: Column }

pub spec fn Stowed.footprint(self) -> Footprint {
  Footprint { container: @container, column: @column }
}

// A container bears on its two ends, so its middle may bridge a gap.
pub spec fn stands_firm(stowed: [Stowed], box: Stowed) -> Bool {
  box.tier == 0
    or ((any left in stowed { left.fills(box.column, box.tier - 1) })
      and (any right in stowed { right.fills(box.last_column(), box.tier - 1) }))
}

// Whether a container rests on the floor or on another, and so can't sink any further.
pub spec fn is_settled(stowed: [Stowed], box: Stowed) -> Bool {
  box.tier == 0 or any other in stowed { box.shares_column(other) and other.tier == box.tier - 1 }
}

// Whether the floor or a container is right under this cell.
pub fn has_footing(stowed: [Stowed], column: Int, tier: Int) -> Bool {
  tier == 0 or stowed.any(other => other.fills(column, tier - 1))
}

pub fn is_supported(stowed: [Stowed], box: Stowed) -> Bool {
  claim result == stands_firm(stowed, box)

  has_footing(stowed, box.column, box.tier) and has_footing(stowed, box.last_column(), box.tier)
}

// Where a container stops if it's lowered at `column`: on the highest thing that's under it.
pub fn lowered(stowed: [Stowed], container: Container, column: Column) -> Stowed {
  require every other in stowed { other.tier < max_tiers }
  claim result.container == container and result.column == column and not result.is_propped
  claim every other in stowed {
    if result.shares_column(other) { other.tier < result.tier }
  }

  claim result.tier == 0 or any other in stowed {
    result.shares_column(other) and other.tier == result.tier - 1
  }

  var box = Stowed { container, column, tier: 0 }
  for other in stowed {
    if box.shares_column(other) { box.tier = max(box.tier, other.tier + 1) }
  }

  box
}

// Within each column, the list runs from the bottom up.
pub spec fn is_bottom_up(stowed: [Stowed]) -> Bool {
  every later in 0..stowed.size {
    every earlier in 0..later {
      if stowed[later].shares_column(stowed[earlier]) { stowed[earlier].tier < stowed[later].tier }
    }
  }
}

pub type Fit = firm | unsupported | too_high

pub type Hold {
  pub readonly columns: Columns,
  pub readonly tiers: Tiers,
  pub readonly stowed: List<Stowed>,
}
  // Every container is inside the hold.
  claim every box in @stowed { box.last_column() < @columns and box.tier < @tiers }
  claim is_bottom_up(@stowed)
  // The script, the tags and the picture find a container by its id.
  claim @stowed.all_distinct(box => box.container.id)
  // Nothing floats.
  claim every box in @stowed { is_settled(@stowed, box) }
  // There's timber under just those that need it.
  claim every box in @stowed { box.is_propped != stands_firm(@stowed, box) }

pub proof fn no_cell_is_filled_twice(hold: Hold, column: Int, tier: Int) {
  claim every i, a in hold.stowed {
    every j, b in hold.stowed {
      if a.fills(column, tier) and b.fills(column, tier) { i == j }
    }
  }
}

pub spec fn Hold.footprints(self) -> [Footprint] { @stowed.map(box => box.footprint()) }

pub fn Hold.new(columns: Columns, tiers: Tiers) -> Hold {
  claim result.columns == columns and result.tiers == tiers and result.stowed.is_empty()

  Hold { columns, tiers, stowed: [] }
}

// The last column at which this container's left end can go.
pub fn Hold.last_start(self, container: Container) -> Int {
  claim result + container.length == @columns

  @columns - container.length
}

pub fn Hold.fit(self, container: Container, column: Column) -> Fit {
  spec landed = lowered(@stowed, container, column)
  claim (result == :firm) == (landed.tier < @tiers and stands_firm(@stowed, landed))
  claim (result == :too_high) == (landed.tier >= @tiers)

  box = lowered(@stowed, container, column)
  if box.tier >= @tiers { return :too_high }
  if is_supported(@stowed, box) { :firm } else { :unsupported }
}

pub fn Hold.has_place_for(self, container: Container) -> Bool {
  claim result == (any column in 0..=@last_start(container) { @fit(container, column) == :firm })

  for column in 0..=@last_start(container) {
    if @fit(container, column) == :firm { return true }
  }

  false
}

// Lowers a container into the hold, where it stays only if it's firm.
pub fn Hold.load(edit self, container: Container, column: Column) -> Fit {
  require 0 <= column <= @last_start(container)
  proved require every box in @stowed { box.container.id != container.id }
  spec box = lowered(old @stowed, container, column)
  claim (result == :firm) == (box.tier < @tiers and stands_firm(old @stowed, box))
  claim @stowed == if result == :firm { old @stowed + [box] } else { old @stowed }
  claim @columns == old @columns and @tiers == old @tiers

  fit = @fit(container, column)
  if fit != :firm { return fit }

  @stowed.push(lowered(@stowed, container, column))
  :firm
}

// A lifted container goes back into its own columns, and settles as far as it can.
fn put_back(stowed: [Stowed], box: Stowed) -> Stowed {
  proved require every other in stowed { other.tier < max_tiers }
  claim result.footprint() == box.footprint() and rests_on(stowed, result)

  settled = lowered(stowed, box.container, box.column)
  Stowed { ..settled, is_propped: not is_supported(stowed, settled) }
}

// Delivers this port's containers. Those that were in the way go back in their old order.
pub fn Hold.unload(edit self, port: Port) {
  // With the hold's own claims, this leaves only one tier that each container can be in.
  claim @footprints() == (old self).footprints().filter(it => it.container.port != port)
  claim @stowed.map(box => box.container)
    == (old @stowed).map(box => box.container).filter(container => container.port != port)
  claim every i, fate in fates_at(port, old @stowed) {
    if fate == :stays { @stowed.has((old @stowed)[i]) }
  }

  claim @columns == old @columns and @tiers == old @tiers

  fates = fates_at(port, @stowed)
  var aboard = List<Stowed>()
  for at, box in @stowed {
    invariant every i in 0..at {
      if fates[i] == :stays { aboard.has(@stowed[i]) }
    }

    invariant is_sound(aboard)
    invariant every kept in aboard { kept.tier < @tiers }

    // All that's aboard is below what's still to come, so a container never goes back any higher.
    invariant every kept in aboard {
      every i in at..@stowed.size {
        if @stowed[i].shares_column(kept) { kept.tier < @stowed[i].tier }
      }
    }

    // Nothing has changed under a container that stays.
    invariant every kept in aboard {
      every i in at..@stowed.size {
        if fates[i] == :stays and @stowed[i].shares_column(kept) { @stowed.has(kept) }
      }
    }

    if fates[at] == :delivered { continue }
    placed = if fates[at] == :lifted { put_back(aboard, box) } else { box }
    prove placed.tier <= box.tier
    prove if fates[at] == :stays { rests_on(aboard, box) } by { same_ground(@stowed, aboard, box) }
    proof stacking_is_sound(aboard, placed)
    aboard.push(placed)
  }

  @stowed = aboard
}

// Whether `box` is on top of these, has settled, and is propped only if it has to be.
spec fn rests_on(stowed: [Stowed], box: Stowed) -> Bool {
  (every other in stowed {
    if box.shares_column(other) { other.tier < box.tier }
  })
    and is_settled(stowed, box)
    and box.is_propped != stands_firm(stowed, box)
}

// The hold's claims about how its containers stand, for a list that's still being built.
spec fn is_sound(stowed: [Stowed]) -> Bool {
  opaque

  is_bottom_up(stowed) and every box in stowed {
    is_settled(stowed, box) and box.is_propped != stands_firm(stowed, box)
  }
}

proof fn stacking_is_sound(stowed: [Stowed], box: Stowed) {
  require is_sound(stowed) and rests_on(stowed, box)
  claim is_sound(stowed + [box])
}

// How a container stands depends only on what's under it.
proof fn same_ground(before: [Stowed], after: [Stowed], box: Stowed) {
  require every other in before {
    if covers(box, other) { after.has(other) }
  }

  require every other in after {
    if box.shares_column(other) { before.has(other) }
  }

  claim is_settled(before, box) == is_settled(after, box)
  claim stands_firm(before, box) == stands_firm(after, box)
}
