// The account of every crumb. Other modules can only change it through these methods, so it stays
// balanced whatever they do.
import ./disk { Disk }
import ./field { Cell, Layer }

// This many crumbs fit on one cell.
pub const deepest = 40

// Some cell of a heap has at least this many. The strays that lost ants leave lie far thinner.
pub const heap_depth = 10

// Each crumb that has fallen is lying on the field, in an ant's jaws or stored in the nest.
pub type Crumbs {
  pub readonly lying: Layer,
  pub readonly fallen: Int = 0,
  pub readonly carried: Int = 0,
  pub readonly stored: Int = 0,
}
  claim @fallen == @lying.sum(count => Int(count)) + @carried + @stored
  claim @carried >= 0

pub fn Crumbs.new() -> Crumbs { Crumbs { lying: field.empty_layer() } }

pub fn Crumbs.lying_count(self) -> Int {
  claim result == @lying.sum(count => Int(count))

  @fallen - @carried - @stored
}

// Lets a new crumb fall on a cell, unless that's full. This is the only way to add one.
pub fn Crumbs.drop(edit self, cell: Cell) {
  spec added = if old @lying[cell] < deepest { 1 } else { 0 }
  claim @fallen == old @fallen + added and @lying[cell] == old @lying[cell] + added

  if @lying[cell] >= deepest { return }
  @lying[cell] += 1
  @fallen += 1
}

// Returns false if the cell has none.
pub fn Crumbs.pick_up(edit self, cell: Cell) -> Bool {
  claim result == (old @lying[cell] > 0)
  claim @fallen == old @fallen and @carried == old @carried + (if result { 1 } else { 0 })

  if @lying[cell] == 0 { return false }
  @lying[cell] -= 1
  @carried += 1
  true
}

pub fn Crumbs.store(edit self) {
  proved require @carried > 0
  require @carried > 0

  @carried -= 1
  @stored += 1
}

// Lays a carried crumb on a cell, or on the nearest one with room. Returns false if there's none.
pub fn Crumbs.put_down(edit self, cell: Cell) -> Bool {
  proved require @carried > 0
  claim result == (old self).has_room()
  claim if result { @has_put_down(old self, cell) } else { identical(self, old self) }

  spot = @nearest_room(cell) else return false
  @lying[spot] += 1
  @carried -= 1
  true
}

fn Crumbs.nearest_room(self, cell: Cell) -> Cell? {
  claim if result is some(spot) { @is_nearest_room(spot, cell) } else { not @has_room() }

  if @lying[cell] < deepest { return cell }
  var nearest: Cell? = none
  for other in 0..field.cell_count {
    invariant if nearest is some(spot) { @lying[spot] < deepest }
    invariant every seen in 0..other { @lying[seen] >= deepest or is_as_near(nearest, seen, cell) }

    if @lying[other] < deepest and not is_as_near(nearest, other, cell) { nearest = other }
  }

  nearest
}

fn is_as_near(one: Cell?, other: Cell, to: Cell) -> Bool {
  one is some(cell) and field.gap_squared(to, cell) <= field.gap_squared(to, other)
}

pub spec fn Crumbs.has_room(self) -> Bool {
  any cell: Cell { @lying[cell] < deepest }
}

spec fn Crumbs.is_nearest_room(self, spot: Cell, cell: Cell) -> Bool {
  @lying[spot] < deepest and (spot == cell or @lying[cell] >= deepest) and every other: Cell {
    @lying[other] >= deepest or field.gap_squared(cell, spot) <= field.gap_squared(cell, other)
  }
}

// One crumb fewer is carried, and it lies as near to `cell` as there was room for.
pub spec fn Crumbs.has_put_down(self, before: Crumbs, cell: Cell) -> Bool {
  @carried == before.carried - 1 and @stored == before.stored and any spot: Cell {
    before.is_nearest_room(spot, cell) and every other: Cell {
      @lying[other] == before.lying[other] + (if other == spot { 1 } else { 0 })
    }
  }
}

// Turning moves the crumbs that are lying on the disk, and changes none of the totals.
pub fn Crumbs.turn(edit self, disk: Disk, notches: Int, from: Int = 0) {
  claim identical(self, Crumbs { ..old self, lying: @lying })
  claim @lying == disk.turned_further(old @lying, notches, from)
  claim @lying.sum(count => Int(count)) == (old @lying).sum(count => Int(count))

  @lying = disk.turned_further(@lying, notches, from)
}

// How many crumbs have fallen, and how many are lying, carried and stored.
pub spec fn Crumbs.totals(self) -> (Int, Int, Int, Int) {
  (@fallen, @lying.sum(count => Int(count)), @carried, @stored)
}
