// All that lies on the field, and so turns with it.
import ./crumbs { Crumbs }
import ./disk { Disk }
import ./field { Cell, Layer }

// `mistakes` counts the mistaken steps that have been taken on each cell. Ants can't sense it, and
// it never fades.
pub type Ground { pub scent: Layer, pub crumbs: Crumbs, pub readonly mistakes: Layer }

pub fn Ground.new() -> Ground {
  Ground { scent: field.empty_layer(), crumbs: Crumbs.new(), mistakes: field.empty_layer() }
}

// No cell has fewer mistakes than it had before.
pub spec fn Ground.remembers(self, before: Ground) -> Bool {
  @mistake_count() >= before.mistake_count()
    and every cell: Cell { @mistakes[cell] >= before.mistakes[cell] }
}

pub spec fn Ground.mistake_count(self) -> Int { @mistakes.sum(count => Int(count)) }

pub fn Ground.record_mistake(edit self, cell: Cell) {
  claim @mistakes[cell] > 0
  claim every other: Cell { @mistakes[other] >= (old @mistakes)[other] }

  if @mistakes[cell] < u16.max_value() { @mistakes[cell] += 1 }
}

pub fn Ground.turn(edit self, disk: Disk, notches: Int, from: Int = 0) {
  claim @scent == disk.turned_further(old @scent, notches, from)
  claim @crumbs.lying == disk.turned_further(old @crumbs.lying, notches, from)
  claim @mistakes == disk.turned_further(old @mistakes, notches, from)
  claim is_permutation(@mistakes, old @mistakes)

  // No crumb is created or destroyed.
  claim @crumbs.lying_count() == (old @crumbs).lying_count()
  claim @crumbs.fallen == old @crumbs.fallen and @crumbs.carried == old @crumbs.carried
  claim @crumbs.stored == old @crumbs.stored

  @scent = disk.turned_further(@scent, notches, from)
  @crumbs.turn(disk, notches, from)
  @mistakes = disk.turned_further(@mistakes, notches, from)
}
