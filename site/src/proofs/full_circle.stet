// The proof that four taps or keys on one spot restore the scent. The page runs none of this.
part of world

// A quarter turn as a person makes it, and the frames that pass before their next one.
pub type Gesture = tap | clockwise_key | counterclockwise_key
pub data Frame { seconds: F32, pace: F32, pointer: Vec2?, hand: Hand? }
pub data QuarterTurn { gesture: Gesture, hand: Hand, frames: List<Frame> }

spec fn QuarterTurn.notches(self) -> Int {
  if @gesture == :counterclockwise_key { -disk.quarter } else { disk.quarter }
}

spec fn QuarterTurn.follows(self, before: QuarterTurn) -> Bool {
  (before.hand.place - @hand.place).length() <= 3 and @notches() == before.notches()
}

// Outside a puzzle and the wait after one, four quarter turns the same way, each within three cells
// of the last, restore the scent. That's unless the ants get a tick while the disk is down, and so
// lay some, or a round's rules refuse one of the turns.
pub fn four_turns_come_full_circle(edit world: World, turns: [QuarterTurn; 4]) -> Bool {
  proved require world.grip is none and world.puzzle is none and not world.is_waiting()
  proved require turns[1].follows(turns[0])
    and turns[2].follows(turns[1])
    and turns[3].follows(turns[2])
  claim result

  before = copy world.colony.ground.scent
  spec start = world
  if not play(edit world, turns[0]) { return true }
  spec first = world
  if not play(edit world, turns[1]) { return true }
  spec second = world
  if not play(edit world, turns[2]) { return true }
  spec third = world
  if not play(edit world, turns[3]) { return true }
  spec fourth = world
  world.land()
  proof if first.last_turn() is some(twist) {
    (back, over) = (-turns[0].notches(), first.lying_over(twist.disk, first.turns_made()))

    // All four are made on the same disk, under the same twists.
    prove first.is_turned_from(start, twist.disk, back, over)
    prove second.is_turned_from(first, twist.disk, back, over)
    prove third.is_turned_from(second, twist.disk, back, over)
    prove fourth.is_turned_from(third, twist.disk, back, over)
    four_quarters_come_around_under(twist.disk, back, over)
  }

  prove every cell: Cell { world.scent()[cell] == before[cell] }

  world.colony.ground.scent == before
}

spec fn World.is_turned_from(self, before: World, turning: Disk, back: Int, over: [Twist]) -> Bool {
  every cell: Cell {
    @landed_scent(cell) == before.landed_scent(quarters_under(cell, turning, back, over))
  }
}

proof fn four_quarters_come_around_under(turning: Disk, notches: Int, over: [Twist]) {
  require notches.abs() == disk.quarter
  claim every cell: Cell {
    half = quarters_under(quarters_under(cell, turning, notches, over), turning, notches, over)
    quarters_under(quarters_under(half, turning, notches, over), turning, notches, over) == cell
  }

  disk.four_quarters_come_around(turning, notches)
  plan.carries_both_ways(over)
}

// Returns false if the ants got a tick while the disk was down, or a round refused the turn.
fn play(edit world: World, turn: QuarterTurn) -> Bool {
  proved require world.is_free()
  claim if result { world.has_made(turn, old world) }

  make(edit world, turn)
  if world.has_refused() { return false }
  pass_frames(edit world, turn.frames)
}

fn make(edit world: World, turn: QuarterTurn) {
  proved require world.is_free()
  claim world.has_refused() or world.has_made(turn, old world)

  world.point(turn.hand.place)
  match turn.gesture {
    :tap => {
      world.press(turn.hand)
      world.release()
    }
    :clockwise_key => world.flick(disk.quarter)
    :counterclockwise_key => world.flick(-disk.quarter)
  }

  proof if world.grip is some(held) { plan.keeps_its_place(world.history, held.twist()) }
}

fn World.has_refused(self) -> Bool { @mode != :free_play and @grip is none }

fn pass_frames(edit world: World, frames: [Frame]) -> Bool {
  proved require world.is_free()
  claim if result { world.is_free() and world.will_land_like(old world) }

  for frame in frames {
    ticks = world.colony.ticks
    world.point(frame.pointer)
    if frame.hand is some(hand) { world.move(hand) }
    world.advance(frame.seconds, frame.pace)
    if world.grip is none and world.colony.ticks != ticks { return false }
  }

  true
}

// There's no puzzle, no wait after one, and no hand on a disk.
spec fn World.is_free(self) -> Bool {
  @puzzle is none and not @is_waiting() and @grip?.is_held() != true and @is_square()
}

// The last turn is this one, and it took the disk that the turn before it did, if it was near
// enough. In a round it was made under the twists that are over that disk, and they still are.
spec fn World.has_made(self, turn: QuarterTurn, before: World) -> Bool {
  made = @last_turn() else return false
  over = @lying_over(made.disk, @turns_made())
  @is_free()
    and @mode == before.mode
    and identical(over, before.lying_over(made.disk, before.turns_made()))
    and made.disk == (before.disk_kept_at(turn.hand.place) else made.disk)
    and made.disk.radius == @radius
    and @radius == before.radius
    and identical(made.spot, some(turn.hand.place))
    and every cell: Cell {
      @landed_scent(cell)
        == before.landed_scent(quarters_under(cell, made.disk, -turn.notches(), over))
    }
}
