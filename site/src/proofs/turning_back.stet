// The proof that turning back undoes a turn by any angle. The page runs none of this.
part of disk

// The cell whose contents a turn brings to this one.
pub spec fn Disk.source(self, cell: Cell, notches: Int) -> Cell {
  opaque

  (quarters, rest) = (notches / quarter * quarter, notches % quarter)
  if rest > 0 {
    return before_swaps(@quarters_on(cell, -quarters), @swaps_to_turn(rest))
  }

  if rest == 0 { return @quarters_on(cell, -quarters) }
  @quarters_on(before_swaps(cell, @swaps_to_turn(-rest).reversed()), -quarters)
}

pub proof fn turns_back(disk: Disk, notches: Int) {
  claim every cell: Cell { disk.source(disk.source(cell, notches), -notches) == cell }

  (quarters, rest) = (notches / quarter * quarter, notches % quarter)
  quarters_turn_back(disk, -quarters, quarters)
  if rest != 0 { swaps_undo(disk.swaps_to_turn(rest.abs())) }
}

spec fn before_swap(cell: Cell, pair: Swap) -> Cell {
  if cell == pair.0 { pair.1 } else if cell == pair.1 { pair.0 } else { cell }
}

spec fn before_swaps(cell: Cell, swaps: [Swap]) -> Cell {
  last = swaps.last() else return cell
  before_swaps(before_swap(cell, last), swaps[..swaps.size - 1])
}

proof fn swaps_undo(swaps: [Swap]) {
  claim every cell: Cell {
    before_swaps(before_swaps(cell, swaps), swaps.reversed()) == cell
  }

  claim every cell: Cell {
    before_swaps(before_swaps(cell, swaps.reversed()), swaps) == cell
  }

  if swaps.last() is some(last) {
    earlier = swaps[..swaps.size - 1]
    swaps_undo(earlier)
    prove swaps.reversed() == [last] + earlier.reversed()
    first_swap(last, earlier.reversed())
  }
}

proof fn first_swap(first: Swap, swaps: [Swap]) {
  claim every cell: Cell {
    before_swaps(cell, [first] + swaps) == before_swap(before_swaps(cell, swaps), first)
  }

  if swaps.size > 0 { first_swap(first, swaps[..swaps.size - 1]) }
}
