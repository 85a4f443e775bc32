// The words in which a world's claims speak of its scent and its lifted disk. They're kept apart
// from the code that they check, and the page runs none of them.
part of world

spec fn World.scent(self) -> Layer { @colony.ground.scent }

// A twist leaves the history when it's undone, but stays in the ground until its disk lands.
spec fn until_undone(cell: Cell, lifted: Grip?, is_undoing: Bool) -> Cell {
  if is_undoing and lifted is some(held) {
    held.disk.quarters_on(cell, -held.notches)
  } else {
    cell
  }
}

// ## Which disk is lifted

// The turns so far, even one that hasn't landed. One that's canceled or turned back doesn't count.
spec fn World.turns_made(self) -> [Twist] {
  if @grip is some(held) and held.twist().notches != 0 and not @is_undoing {
    return @history + [held.twist()]
  }

  @history
}

spec fn World.last_turn(self) -> Twist? { @turns_made().last() }

// The last turn's disk, if `place` is within three cells of that turn, and the size is the same.
spec fn World.disk_kept_at(self, place: Vec2) -> Disk? {
  last = @last_turn() else return none
  spot = last.spot else return none
  is_same_size = @puzzle is not none or last.disk.radius == @radius
  if is_same_size and (spot - place).length() <= 3 { last.disk } else { none }
}

// The target is lifted, and at the same spot that's the same disk. But if the turn before has just
// solved a puzzle, or the wait after one isn't over, then no disk is.
spec fn World.has_lifted_target(self, before: World, place: Vec2) -> Bool {
  has_solved = before.puzzle is not none and @puzzle is none
  if has_solved or before.is_waiting() { return @grip is none }
  @grip?.disk == @target() and if before.disk_kept_at(place) is some(kept) { @grip?.disk == kept }
}

// ## Where it will land

// Any lifted disk is turning by whole quarters.
spec fn World.is_square(self) -> Bool { (@grip?.notches else 0) % disk.quarter == 0 }

// The scent that a cell will have once such a disk has landed.
spec fn World.landed_scent(self, cell: Cell) -> Int {
  twist = @grip?.twist() else return @scent()[cell]
  if twist.notches == 0 { return @scent()[cell] }
  @scent()[quarters_under(cell, twist.disk, -twist.notches, @lying_over(twist.disk, @history))]
}

spec fn World.lying_over(self, turning: Disk, turns: [Twist]) -> [Twist] {
  if @mode == :free_play { [] } else { plan.lying_over(turning, turns) }
}

// Where a cell goes in a turn by whole quarters that's made under some twists.
spec fn quarters_under(cell: Cell, turning: Disk, notches: Int, over: [Twist]) -> Cell {
  plan.carried(turning.quarters_on(plan.uncarried(cell, over), notches), over)
}

spec fn World.will_land_like(self, before: World) -> Bool {
  identical(@turns_made(), before.turns_made())
    and @mode == before.mode
    and @radius == before.radius
    and every cell: Cell { @landed_scent(cell) == before.landed_scent(cell) }
}
