// The account of every crumb. Other modules can only change it through these methods, so it stays
// balanced whatever they do.
import ./disk { Disk }
import ./field { Cell, Layer }

// This many crumbs fit on one cell.
pub const deepest = 40

// Each crumb that has fallen is lying on the field, in an ant's jaws or stored in the nest.
pub type Crumbs {
  pub readonly lying: Layer,
  pub readonly fallen: Int = 0,
  pub readonly carried: Int = 0,
  pub readonly stored: Int = 0,
  pub readonly buried: Int = 0,
}
  claim @fallen == @lying.sum(count => Int(count)) + @carried + @stored
  claim @carried >= 0

pub fn Crumbs.new() -> Crumbs { Crumbs { lying: field.empty_layer() } }

pub fn Crumbs.lying_count(self) -> Int {
  claim result == @lying.sum(count => Int(count))

  @fallen - @carried - @stored - @buried
}

// Lets a new crumb fall on a cell, unless that's full. This is the only way to add one.
pub fn Crumbs.drop(edit self, cell: Cell) {
  spec added = if old @lying[cell] < deepest { 1 } else { 0 }
  claim @fallen == old @fallen + added and @lying[cell] == old @lying[cell] + added

  if @lying[cell] >= deepest { return }
  @lying[cell] += 1
  @fallen += 1
}

// Returns false if the cell has none.
pub fn Crumbs.pick_up(edit self, cell: Cell) -> Bool {
  claim result == (old @lying[cell] > 0)
  claim @fallen == old @fallen and @carried == old @carried + (if result { 1 } else { 0 })

  if @lying[cell] == 0 { return false }
  @lying[cell] -= 1
  @carried += 1
  true
}

pub fn Crumbs.store(edit self) {
  proved require @carried > 0
  require @carried > 0

  @carried -= 1
  @stored += 1
}

pub fn Crumbs.bury(edit self) {
  proved require @carried > 0
  require @carried > 0

  @carried -= 1
  @buried += 1
}

// Turning moves the crumbs that are lying on the disk, and changes none of the totals.
pub fn Crumbs.turn(edit self, disk: Disk, notches: Int, from: Int = 0) {
  claim identical(self, Crumbs { ..old self, lying: @lying })
  claim @lying == disk.turned_further(old @lying, notches, from)
  claim @lying.sum(count => Int(count)) == (old @lying).sum(count => Int(count))

  @lying = disk.turned_further(@lying, notches, from)
}

// How many crumbs have fallen, and how many are lying, carried, stored and buried.
pub spec fn Crumbs.totals(self) -> (Int, Int, Int, Int, Int) {
  (@fallen, @lying.sum(count => Int(count)), @carried, @stored, @buried)
}
